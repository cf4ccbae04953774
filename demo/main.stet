// Packs a picture's pixels under three models, and a game's moves under its rules.

import ans { Adaptive, Alphabet, Choices, Table }
import random

fn main() {
  pack_picture()
  pack_game()
}

fn pack_picture() {
  residuals = residuals_of(landscape())
  alphabet = Alphabet.of(List.filled_by(256, i => i8.wrap(i)))
  Console.print("A picture of {residuals.size} pixels")

  // The decoder doesn't have this table, so it's saved in front of the message.
  fitted = Table.new(alphabet, alphabet.count(residuals))
  file = fitted.save() + ans.encode_static(residuals, fitted)
  (loaded, message) = Table.load_first(file, alphabet)
  report(
    "a fitted table, counting the table",
    file,
    ans.decode_static(message, loaded, max_symbols: residuals.size) == residuals,
  )

  learner = Adaptive.new(alphabet)
  var bytes = ans.encode_adaptive(residuals, learner)
  report(
    "an adaptive model",
    bytes,
    ans.decode_adaptive(bytes, learner, max_symbols: residuals.size) == residuals,
  )

  texture = Texture { smooth: learner, rough: learner }
  bytes = ans.encode(residuals, texture, Texture.predict, Texture.update)
  decoded = ans.decode(bytes, texture, Texture.predict, Texture.update, max_symbols: residuals.size)
  report("a model of our own", bytes, decoded == residuals)
}

// Keeps separate counts for the smooth and the rough parts of a picture.
type Texture { smooth: Adaptive<i8>, rough: Adaptive<i8>, activity: Int = 0 }

fn Texture.is_rough(self) -> Bool { @activity > 4 }

fn Texture.predict(self) -> read Adaptive<i8> {
  if @is_rough() { @rough } else { @smooth }
}

fn Texture.update(edit self, residual: i8) {
  if @is_rough() { @rough.update(residual) } else { @smooth.update(residual) }
  @activity = @activity / 2 + Int(residual).abs()
}

// 256 rows of 256 pixels, with a smooth sky above rough ground.
fn landscape() -> List<u8> {
  var rng = random.new(1)
  List.filled_by(256 * 256, i => {
    row = i / 256
    if row < 160 { u8(250 - row / 2 + rng.below(2)) } else { u8(60 + rng.below(40)) }
  })
}

// How far each pixel is from the one before it.
fn residuals_of(pixels: [u8]) -> List<i8> {
  List.filled_by(
    pixels.size,
    i => i8.wrap(if i == 0 { pixels[0] } else { pixels[i] -% pixels[i - 1] }),
  )
}

// A game in which each move takes one to three matches from a pile. Players mostly take all they
// can.
data Pile { matches: Int }

fn Pile.ranked_moves(self) -> Choices<Int> {
  moves = [3, 2, 1].filter(move => move <= @matches)
  Choices.new(moves, [12, 3, 1][..moves.size])
}

fn Pile.play(edit self, move: Int) { @matches -= move }

fn pack_game() {
  moves =
    List.filled_by(200, turn => if turn % 16 == 0 { 1 } else if turn % 5 == 0 { 2 } else { 3 })
  pile = Pile { matches: moves.sum() }
  Console.print("A game of {moves.size} moves")

  bytes = ans.encode_choices(moves, pile, Pile.ranked_moves, Pile.play)
  decoded = ans.decode_choices(bytes, pile, Pile.ranked_moves, Pile.play, max_symbols: 1000)
  report("its ranked moves", bytes, decoded == moves)
}

fn report(model: Str, bytes: [u8], reads_back: Bool) {
  if not reads_back { panic("the symbols didn't read back") }
  Console.print("  takes {bytes.size} bytes under {model}")
}
