// Writes a message: the number of symbols as a varint, and then a block for each 65,536 of them. A
// block is its final state, followed by the words that it spilled, the latest first.

import leb128
import ./prediction { Prediction }
import ./slots { Slots }
import ./state { State, empty_state, push }

pub const block_size = 1 << 16

// The model gave no chance to the symbol at this position in the message, counting from 0.
pub data Impossible { position: Int }

Impossible is Shown {
  fn text(self) -> Text {
    "the symbol at position {@position} is impossible under the model"
  }
}

// Encodes one symbol at a time, each under a prediction of its own, so a message can mix alphabets.
// Decoding reverses the coder's steps, so symbols wait in `pending` and are then coded backward.
pub type Encoder { count: Size, pending: List<Slots>, blocks: List<u8> }

pub fn Encoder.new() -> Encoder { Encoder { count: 0, pending: [], blocks: [] } }

// Adds a symbol to the message. If it's impossible, this fails and leaves the message as it was.
pub fn Encoder.put<P: Prediction>(edit self, prediction: P, symbol: P.Symbol) fails Impossible {
  slots = prediction.slots_of(symbol) else fail Impossible { position: @count }
  @pending.push(slots)
  @count += 1
  if @pending.size == block_size {
    write_block(edit @blocks, @pending)
    @pending.clear()
  }
}

// Returns the message's bytes.
pub fn Encoder.finish(self) -> List<u8> {
  var bytes = List<u8>()
  leb128.put(edit bytes, u64(@count))
  bytes.extend(@blocks)
  if not @pending.is_empty() { write_block(edit bytes, @pending) }
  bytes
}

fn write_block(edit bytes: List<u8>, block: [Slots]) {
  var state: State = empty_state, spilled = List<u16>()
  for slots in reverse block { state = push(state, slots, edit spilled) }
  bytes.put_be64(u64(state))
  for word in reverse spilled { bytes.put_be16(word) }
}
