import ans { Choices }
import codec

// A game in which each move takes one to three matches from a pile, and a larger move is likelier.
data Pile { matches: Int }

fn Pile.legal_moves(self) -> Choices<Int> {
  moves = [3, 2, 1].filter(move => move <= @matches)
  Choices.new(moves, moves)
}

fn Pile.play(edit self, move: Int) { @matches -= move }

fn encode_game(moves: [Int], matches: Int) -> List<u8> {
  ans.encode_choices(moves, Pile { matches }, Pile.legal_moves, Pile.play)
}

fn decode_game(bytes: [u8], matches: Int) -> List<Int> {
  ans.decode_choices(bytes, Pile { matches }, Pile.legal_moves, Pile.play)
}

type Move = Int where 1 <= it <= 3

test "any game reads back" (game: [Move]) {
  moves = game.map(move => Int(move))
  expect decode_game(encode_game(moves, moves.sum()), moves.sum()) == moves
}

test "an illegal move is refused, with its position" {
  expect encode_game([3, 1, 2], 5) fails ans.Impossible { position: 2 }
}

test "a prediction's failure reaches the caller" {
  expect encode_game([3, 1], 3) fails ans.ModelError.no_possible_symbol
  expect decode_game(encode_game([1, 1], 9), 1) fails ans.ModelError.no_possible_symbol
}

data Resigned {}

fn Pile.resign(edit self, _move: Int) { fail Resigned {} }

test "an update's failure reaches the caller" {
  pile = Pile { matches: 9 }
  expect ans.encode_choices([1], pile, Pile.legal_moves, Pile.resign) fails Resigned {}
  expect ans.decode_choices(
    encode_game([1], 9),
    pile,
    Pile.legal_moves,
    Pile.resign,
  ) fails Resigned {}
}

test "bytes after the message are refused" {
  expect decode_game(encode_game([3, 2], 5) + [0], 5) fails ans.DecodeError.left_over
}

test "a model can pick among predictions that it keeps" (lamps: [Bool]) {
  after = [Choices<Bool>.new([false, true], [9, 1]), Choices<Bool>.new([false, true], [1, 9])]
  bytes = ans.encode(lamps, 0, last => after[last], (edit last, lamp) => last = Int(lamp))
  expect ans.decode(bytes, 0, last => after[last], (edit last, lamp) => last = Int(lamp)) == lamps
}

test "a symbol that's listed twice is encoded by its first entry, and decodes from either" {
  choices = Choices<Int>.new([7, 7, 8], [1, 998, 1])
  by_first = ans.encode([7], (), _ => choices, (edit _, _) => {})
  expect codec.hex(by_first) == "0101f400020010ed92"

  by_second: List<u8> = [0x01, 0x00, 0x00, 0x80, 0x41, 0xaa, 0xc0, 0xb7, 0x66]
  expect ans.decode(by_first, (), _ => choices, (edit _, _) => {}) == [7]
  expect ans.decode(by_second, (), _ => choices, (edit _, _) => {}) == [7]
}

unique type Lamp { was_on: Bool }

fn Lamp.predict(self) -> Choices<Bool> { Choices<Bool>.new([@was_on, not @was_on], [9, 1]) }
fn Lamp.update(edit self, is_on: Bool) { @was_on = is_on }

// The proofs only cover a state that can be copied.
test "a state that can't be copied reads back too" (lamps: [Bool]) {
  bytes = ans.encode_choices(lamps, Lamp { was_on: false }, Lamp.predict, Lamp.update)
  expect ans.decode_choices(bytes, Lamp { was_on: false }, Lamp.predict, Lamp.update) == lamps

  kept = [Lamp { was_on: false }.predict(), Lamp { was_on: true }.predict()]
  expect ans.encode(lamps, Lamp { was_on: false }, lamp => kept[Int(lamp.was_on)], Lamp.update)
    == bytes
  expect ans.decode(bytes, Lamp { was_on: false }, lamp => kept[Int(lamp.was_on)], Lamp.update)
    == lamps
}

test "a message can mix all three kinds of prediction" (tosses: [(Bool, Bool, Bool)]) {
  alphabet = ans.Alphabet<Bool>.of([false, true])
  (fixed, choices) = (ans.Table.new(alphabet, [9, 1]), Choices<Bool>.new([true, false], [2, 5]))
  var encoder = ans.Encoder.new(), learner = ans.Adaptive.new(alphabet)
  for (first, second, third) in tosses {
    encoder.put(fixed, first)
    encoder.put(learner, second)
    encoder.put(choices, third)
    learner.update(second)
  }

  bytes = encoder.finish()
  var decoder = ans.Decoder.new(bytes)
  learner = ans.Adaptive.new(alphabet)
  for toss in tosses {
    expect (decoder.next(fixed), decoder.next(learner), decoder.next(choices)) == toss
    learner.update(toss.1)
  }

  expect decoder.finish() succeeds
}
