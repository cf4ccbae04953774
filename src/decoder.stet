// Reads the messages that encoder.stet writes.

import leb128
import system
import ./format { block_size, state_size }
import ./prediction { Prediction }
import ./state { State, empty_state, pop, top_slot }

// Why bytes couldn't be decoded. Decoding with the wrong model looks just like damage.
pub type DecodeError =
  | truncated
  | damaged
  | over_limit(max_symbols: Size)
  | no_more_symbols
  | left_over

DecodeError is Shown {
  fn text(self) -> Text {
    match self {
      :truncated => "the bytes end before the message does"
      :damaged => "the message is damaged, or was encoded with another model"
      :over_limit(max_symbols) => "the message is longer than max_symbols, which is {max_symbols}"
      :no_more_symbols => "the message has no more symbols"
      :left_over => "symbols or bytes are left over"
    }
  }
}

// Decodes one symbol at a time. `remaining` is the number of symbols that are still to come.
pub type Decoder {
  bytes: [u8],
  at: Size,
  state: State,
  left_in_block: Size,
  pub readonly remaining: Size,
} where at <= bytes.size

// Starts on the message at the front of `bytes`. A few bytes can hold many symbols, so pass
// `max_symbols` if you don't trust them.
pub fn Decoder.new(bytes: [u8], max_symbols: Size = system.default_decode_limit) -> Decoder
    fails DecodeError {
  var at = 0
  number = leb128.read(bytes, edit at) else {
    fail if bytes.size < leb128.max_size { :truncated } else { :damaged }
  }

  count = Size.of(number) else fail :damaged
  if count > max_symbols { fail :over_limit(max_symbols) }
  if count.ceil_div(block_size) * state_size > bytes.size - at { fail :truncated }
  Decoder { bytes, at, state: empty_state, left_in_block: 0, remaining: count }
}

// Returns the next symbol, given the prediction that it was encoded under. A failure leaves the
// decoder where it was. Damage may go unnoticed until the end of a block, or altogether.
pub fn Decoder.next<P: Prediction>(edit self, prediction: P) -> P.Symbol fails DecodeError {
  if @remaining == 0 { fail :no_more_symbols }
  var at = @at, state = @state, left_in_block = @left_in_block
  if left_in_block == 0 {
    state = State.of(@bytes.be64(at) else fail :truncated) else fail :damaged
    at += state_size
    left_in_block = min(@remaining, block_size)
  }

  (symbol, slots) = prediction.symbol_at(top_slot(state))
  state = pop(state, slots, @bytes, edit at) else fail :truncated
  if left_in_block == 1 and state != empty_state { fail :damaged }
  (@at, @state, @left_in_block) = (at, state, left_in_block - 1)
  @remaining -= 1
  symbol
}

// The bytes that haven't been read. Once no symbols remain, these are what follows the message.
pub fn Decoder.rest(self) -> [u8] { @bytes[@at..] }

// Fails unless every symbol and byte has been read. What's left may be a second message, which
// would otherwise be lost without a word.
pub fn Decoder.finish(self) fails DecodeError {
  if @remaining > 0 or @at < @bytes.size { fail :left_over }
}
