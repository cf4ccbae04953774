// Reads the messages that encoder.stet writes.

import leb128
import system
import ./format { block_size, block_state, message_bytes, state_size, unread_bytes }
import ./prediction { Prediction, gives_back }
import ./slots { Slots }
import ./state { State, empty_state, pop, push_is_reversible, pushed, spilled_bytes, top_slot }

// Why bytes couldn't be decoded. Decoding with the wrong model looks just like damage.
pub type DecodeError =
  | truncated
  | damaged
  | over_limit(max_symbols: Size)
  | no_more_symbols
  | left_over

DecodeError is Shown {
  fn text(self) -> Text {
    match self {
      :truncated => "the bytes end before the message does"
      :damaged => "the message is damaged, or was encoded with another model"
      :over_limit(max_symbols) => "the message is longer than max_symbols, which is {max_symbols}"
      :no_more_symbols => "the message has no more symbols"
      :left_over => "symbols or bytes are left over"
    }
  }
}

// Decodes one symbol at a time. `remaining` is the number of symbols that are still to come.
pub type Decoder {
  bytes: [u8],
  at: Size,
  state: State,
  left_in_block: Size,
  pub readonly remaining: Size,
} where at <= bytes.size

// Starts on the message at the front of `bytes`. A few bytes can hold many symbols, so pass
// `max_symbols` if you don't trust them.
pub fn Decoder.new(bytes: [u8], max_symbols: Size = system.default_decode_limit) -> Decoder
    fails DecodeError {
  // Whatever the encoder writes is accepted.
  claim every message: List<Slots> {
    every after: List<u8> {
      if bytes == message_bytes(message) + after and message.size <= max_symbols {
        succeeds and result.holds(message, after)
      }
    }
  }

  claim if succeeds { result.remaining <= max_symbols }
  claim never panics
  claim terminates

  var at = 0
  number = leb128.read(bytes, edit at) else {
    fail if bytes.size < leb128.max_size { :truncated } else { :damaged }
  }

  count = Size.of(number) else fail :damaged
  if count > max_symbols { fail :over_limit(max_symbols) }
  if count.ceil_div(block_size) * state_size > bytes.size - at { fail :truncated }
  Decoder { bytes, at, state: empty_state, left_in_block: 0, remaining: count }
}

// Returns the next symbol, given the prediction that it was encoded under. A failure leaves the
// decoder where it was. Damage may go unnoticed until the end of a block, or altogether.
pub fn Decoder.next<P: Prediction>(edit self, prediction: P) -> P.Symbol fails DecodeError {
  // It returns the symbol that has the slots which the encoder was given.
  claim every message: List<Slots> {
    every after: List<u8> {
      every expected: P.Symbol {
        if (old self).holds(message, after)
            and message.size > 0
            and prediction.slots_of(expected) == message[0]
            and gives_back(prediction, expected) {
          succeeds
            and result == expected
            and identical(result, prediction.as_decoded(expected))
            and @holds(message[1..], after)
        }
      }
    }
  }

  claim if fails { identical(self, old self) }
  claim never panics
  claim terminates

  if @remaining == 0 { fail :no_more_symbols }
  var at = @at, state = @state, left_in_block = @left_in_block
  if left_in_block == 0 {
    prove every message: List<Slots> {
      every after: List<u8> {
        if @holds(message, after) { starts_block(@bytes, at, message, after) }
      }
    } by {
      block_start(@bytes, at, state, message, after)
    }

    state = State.of(@bytes.be64(at) else fail :truncated) else fail :damaged
    at += state_size
    left_in_block = min(@remaining, block_size)
  }

  prove every message: List<Slots> {
    every after: List<u8> {
      if @holds(message, after) { can_pop(@bytes[at..], state, left_in_block, message, after) }
    }
  } by {
    first_symbol(@bytes[at..], state, left_in_block, message, after)
  }

  (symbol, slots) = prediction.symbol_at(top_slot(state))
  if not prediction.could_have_encoded(symbol) { fail :damaged }
  state = pop(state, slots, @bytes, edit at) else fail :truncated
  if left_in_block == 1 and state != empty_state { fail :damaged }
  (@at, @state, @left_in_block) = (at, state, left_in_block - 1)
  @remaining -= 1
  symbol
}

// The bytes that haven't been read. Once no symbols remain, these are what follows the message.
pub fn Decoder.rest(self) -> [u8] { @bytes[@at..] }

// Fails unless every symbol and byte has been read. What's left may be a second message, which
// would otherwise be lost without a word.
pub fn Decoder.finish(self) fails DecodeError {
  if @remaining > 0 or @at < @bytes.size { fail :left_over }
}

// The rest of this file is only for proofs.

// Whether the symbols that are still to come have these slots, and `after` follows the message.
pub spec fn Decoder.holds(self, message: [Slots], after: [u8]) -> Bool {
  @remaining == message.size and is_at(@bytes[@at..], @state, @left_in_block, message, after)
}

spec fn is_at(rest: [u8], state: Int, left: Int, message: [Slots], after: [u8]) -> Bool {
  0 <= left <= message.size
    and (left == 0 or state == block_state(message[..left]))
    and rest == unread_bytes(message, left) + after
}

spec fn starts_block(bytes: [u8], at: Int, message: [Slots], after: [u8]) -> Bool {
  0 <= at <= bytes.size - state_size
    and is_at(
      bytes[at + state_size..],
      big_endian(bytes[at..at + state_size]),
      min(message.size, block_size),
      message,
      after,
    )
}

spec fn can_pop(rest: [u8], state: Int, left: Int, message: [Slots], after: [u8]) -> Bool {
  if not 1 <= left <= message.size { return false }
  earlier = block_state(message[1..left])
  spilled = spilled_bytes(earlier, message[0])
  state == pushed(earlier, message[0])
    and message[0].has(state % (1 << 32))
    and spilled.is_prefix_of(rest)
    and is_at(rest[spilled.size..], earlier, left - 1, message[1..], after)
}

proof fn block_start(bytes: [u8], at: Int, state: Int, message: [Slots], after: [u8]) {
  require 0 <= at <= bytes.size, message.size > 0, is_at(bytes[at..], state, 0, message, after)

  claim starts_block(bytes, at, message, after)

  left = min(message.size, block_size)
  head = big_endian_bytes(block_state(message[..left]), state_size)
  prove bytes[at..] == head + unread_bytes(message, left) + after
}

proof fn first_symbol(rest: [u8], state: Int, left: Int, message: [Slots], after: [u8]) {
  require left > 0, is_at(rest, state, left, message, after)

  claim can_pop(rest, state, left, message, after)

  // The first symbol was pushed last, onto the state of the rest of its block.
  push_is_reversible(block_state(message[1..left]), message[0])
}
