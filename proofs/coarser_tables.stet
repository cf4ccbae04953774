// Laws about making a table coarser.

import ans { Table }
import /src/saved { first_run, run_bytes, runs_bytes }
import ./varints { smaller_is_no_longer }

// The same symbols are possible, and one that was at least as frequent as another still is.
pub fn keeps_symbols_in_order(model: Table<Int>, top: Int) -> List<Int> {
  require top >= 1

  claim succeeds and result.size == model.frequencies.size
  claim succeeds and every i, frequency in model.frequencies { (result[i] > 0) == (frequency > 0) }
  claim succeeds and are_shrunk_in_order(result, model.frequencies)

  model.coarsened(top).frequencies
}

pub fn saves_no_larger(model: Table<Int>, top: Int) -> Bool {
  require top >= 1

  claim succeeds and result

  coarse = model.coarsened(top)
  proof runs_shrink(coarse.frequencies, model.frequencies)
  coarse.save().size <= model.save().size
}

spec fn are_shrunk_in_order(coarse: [Int], fine: [Int]) -> Bool {
  coarse.size == fine.size and every i in 0..fine.size {
    0 <= coarse[i] <= fine[i] and every j in 0..fine.size {
      if fine[i] >= fine[j] { coarse[i] >= coarse[j] }
    }
  }
}

// No run splits. Where two join, the frequency that's left out pays for the longer length.
proof fn runs_shrink(coarse: [Int], fine: [Int]) {
  require are_shrunk_in_order(coarse, fine)

  claim runs_bytes(coarse).size <= runs_bytes(fine).size

  if fine.is_empty() { return }
  length = first_run(fine)
  runs_shrink(coarse[length..], fine[length..])
  splitting_never_pays(coarse, length)
  smaller_is_no_longer(2 * coarse[0], 2 * fine[0])
}

proof fn splitting_never_pays(frequencies: [Int], length: Int) {
  require frequencies.all(frequency => frequency >= 0), not frequencies.is_empty()
  require 1 <= length <= first_run(frequencies)

  claim runs_bytes(frequencies).size
    <= run_bytes(frequencies[0], length).size + runs_bytes(frequencies[length..]).size

  rest = first_run(frequencies) - length
  if rest == 0 { return }
  joined_run_is_no_longer(frequencies[0], length, rest)
}

proof fn joined_run_is_no_longer(frequency: Int, first: Int, second: Int) {
  require frequency >= 0, first >= 1, second >= 1

  claim run_bytes(frequency, first + second).size
    <= run_bytes(frequency, first).size + run_bytes(frequency, second).size

  smaller_is_no_longer((first + second - 2) / 128, max(max(first, second) - 2, 1))
}
