// Writes a message, in the format that format.stet describes.

import leb128
import ./format {
  all_blocks, block_bytes, block_size, block_state, block_words, message_bytes, one_more_block,
}
import ./prediction { Prediction }
import ./slots { Slots }
import ./state { State, empty_state, latest_first, push }

// The model gave no chance to the symbol at this position in the message, counting from 0.
pub data Impossible { position: Int }

Impossible is Shown {
  fn text(self) -> Text {
    "the symbol at position {@position} is impossible under the model"
  }
}

// Encodes one symbol at a time, each under a prediction of its own, so a message can mix alphabets.
// Decoding reverses the coder's steps, so symbols wait in `pending` and are then coded backward.
pub type Encoder {
  // Each block takes memory, so this can't overflow. A limit on it would be one that callers who
  // claim `never panics` have to prove, and they can't read it.
  count: Int,
  pending: List<Slots>,
  blocks: List<u8>,
  coded: ProofOnly<List<Slots>>,
}
  claim @count == @coded.size + @pending.size and @pending.size < block_size
  claim @coded.size % block_size == 0 and @blocks == all_blocks(@coded)

pub fn Encoder.new() -> Encoder {
  claim result.message().is_empty()

  Encoder { count: 0, pending: [], blocks: [], coded: proof_only([]) }
}

// Adds a symbol to the message. If it's impossible, this fails and leaves the message as it was.
pub fn Encoder.put<P: Prediction>(edit self, prediction: P, symbol: P.Symbol) fails Impossible {
  claim match prediction.slots_of(symbol) {
    some(added) => succeeds and @message() == (old self).message() + [added]
    none => fails and identical(self, old self)
  }

  claim if fails Impossible { position } { position == @message().size }

  claim never panics
  claim terminates

  slots = prediction.slots_of(symbol) else fail Impossible { position: @count }
  @pending.push(slots)
  @count += 1
  if @pending.size == block_size {
    write_block(edit @blocks, @pending)
    proof one_more_block(@coded, @pending)
    @coded = proof_only(@coded + @pending)
    @pending.clear()
  }
}

// Returns the message's bytes.
pub fn Encoder.finish(self) -> List<u8> {
  claim result == message_bytes(@message()) by {
    if not @pending.is_empty() { one_more_block(@coded, @pending) }
  }

  claim never panics
  claim terminates

  var bytes = List<u8>()
  leb128.put(edit bytes, u64(@count))
  bytes.extend(@blocks)
  if not @pending.is_empty() { write_block(edit bytes, @pending) }
  bytes
}

fn write_block(edit bytes: List<u8>, block: [Slots]) {
  claim bytes == old bytes + block_bytes(block)
  claim never panics
  claim terminates

  var state: State = empty_state, spilled = List<u16>()
  for at, slots in reverse block {
    invariant state == block_state(block[at..])
      and latest_first(spilled) == block_words(block[at..])

    state = push(state, slots, edit spilled)
  }

  bytes.put_be64(u64(state))
  for at, word in reverse spilled {
    invariant bytes + latest_first(spilled[..at]) == old bytes + block_bytes(block)

    bytes.put_be16(word)
  }
}

// The rest of this file is only for proofs.

// The slots of every symbol that has been put.
pub spec fn Encoder.message(self) -> [Slots] { @coded + @pending }
