// Symbols that are `==` to a listed one, but that a model can tell from it.

import ans { Choices, Prediction }

// A level tends to keep moving the way that it last moved.
fn steps(is_falling: Bool) -> Choices<F64> {
  Choices<F64>.new([-1.0, 0.0, 1.0], if is_falling { [2, 1, 1] } else { [1, 1, 2] })
}

fn follow(edit is_falling: Bool, step: F64) { is_falling = (step.bits() >> 63) == 1 }

test "a negative zero doesn't change the symbols after it" {
  sent = [-0.0, 1.0, 1.0, -1.0]
  bytes = ans.encode_choices(sent, false, steps, follow)
  expect ans.decode_choices(bytes, false, steps, follow) == sent
}

fn lead(edit led: Int, hand: Set<Int>) { led = hand.keys()[0] % 2 }

test "nor does a set that's in another order" {
  hands: List<Set<Int>> = [Set.of([1, 2]), Set.of([3]), Set.of([4])]
  kept = [Choices.new(hands, [1, 1, 2]), Choices.new(hands, [2, 1, 1])]
  sent = [Set.of([2, 1]), Set.of([3]), Set.of([4])]
  bytes = ans.encode(sent, 0, led => kept[led], lead)
  expect ans.decode(bytes, 0, led => kept[led], lead) == sent
}

test "as_decoded gives the very bits that a Decoder does" (zeros: [(Bool, Bool)]) {
  listed = zeros.map(((is_negative, _)) => if is_negative { -0.0 } else { 0.0 }) + [0.0]
  choices = Choices.new(listed, zeros.map(((_, is_possible)) => Int(is_possible)) + [1])
  sent = each(0.0, -0.0)
  var encoder = ans.Encoder.new()
  encoder.put(choices, sent)
  bytes = encoder.finish()

  var decoder = ans.Decoder.new(bytes)
  expect decoder.next(choices).bits() == choices.as_decoded(sent).bits()
  expect choices.as_decoded(2.5) == 2.5
}
