// Jobs that have a limit on their time or memory. test/limits.sh runs each in a process of its own.
// Time is the processor's, so that other work on the machine doesn't count.

import ans { Adaptive, Learning, Table }
import unix { Process }
import /tests/numbered { alphabet_of_size }

data Usage { time: Duration, peak_bytes: Int }

fn usage() -> Usage {
  :ok(user, system, peak_bytes) = Process.resource_usage() else panic("usage can't be read")
  Usage { time: 1us * (user + system), peak_bytes }
}

fn timed<T: Owned, E>(job: Str, limit: Duration, work: fn() -> T fails E) -> T fails E {
  start = usage().time
  answer = work()
  taken = usage().time - start
  Console.print("{job} took {taken}")
  if taken >= limit { panic("{job} should take under {limit}") }
  answer
}

// Twelve million 12-bit values, in tiles of 16 by 16.
fn check_tiles() {
  alphabet = alphabet_of_size(4096)
  tiles = List.filled_by(46_875, t => List.filled_by(256, i => 2040 + (t + i * i) % 17))
  packed = timed("packing tiles", 10s, () => tiles.map(tile => ans.pack(tile, alphabet)))
  sizes = packed.map(bytes => bytes.size)
  if (sizes[0], sizes[..1000].sum(), sizes.sum()) != (135, 133_821, 6_272_979) {
    panic("the tiles packed to other sizes")
  }

  unpacked = timed("unpacking them", 10s, () => packed.map(each => ans.unpack(each, alphabet, 256)))
  if unpacked != tiles { panic("the tiles didn't read back") }
}

// A table for each pair of bytes.
fn check_contexts() {
  alphabet = alphabet_of_size(256)
  saved_size = timed("making and saving tables", 5s, () => {
    tables = List.filled_by(65_536, context => {
      Table.new(alphabet, List.filled_by(256, i => if i == context % 256 { 1000 } else { 1 }))
    })

    tables.sum(model => model.save().size)
  })

  if saved_size != 652_800 { panic("the tables saved in {saved_size} bytes") }
  Console.print("they took {usage().peak_bytes >> 20} MiB")
  if usage().peak_bytes >= 1 << 30 { panic("the tables should take under 1 GiB") }
}

// Whatever their size and counts, tables take little time and memory for each symbol.
fn check_any_tables() {
  symbols_in_all = 1 << 22
  for size in [16, 17, 256, 257, 4096, 4097, 65_536] {
    alphabet = alphabet_of_size(size)
    for (common, rare) in [(1, 1), (1, 0), (1 << 40, 1)] {
      counts = List.filled_by(size, i => if i % 16 == 0 { common } else { rare })
      _ = timed("making tables of {size} counts of {common} and {rare}", 1s, () => {
        List.filled_by(symbols_in_all / size, _ => Table.new(alphabet, counts))
      })
    }
  }

  bytes_each = usage().peak_bytes / symbols_in_all
  Console.print("they took up to {bytes_each} bytes a symbol")
  if bytes_each >= 80 { panic("tables should take under 80 bytes a symbol") }
}

// Makes the round trip, each way within the limit, and returns the message's size.
fn learned_size(job: Str, symbols: [Int], model: Adaptive<Int>, limit: Duration) -> Size {
  bytes = timed("encoding {job}", limit, () => ans.encode_adaptive(symbols, model))
  decoded = timed("decoding them", limit, () => ans.decode_adaptive(bytes, model))
  if decoded != symbols { panic("{job} didn't read back") }
  bytes.size
}

// Two million 20-bit ids, of which four are in use at a time.
fn check_ids() {
  alphabet = alphabet_of_size(1 << 20)
  ids = List.filled_by(2_000_000, i => i / 500 * 4 + i % 4)
  for (increment, expected) in [(16, 3_432_443), (1024, 2_043_661), (65_536, 769_009)] {
    model = Adaptive.new(alphabet, Learning { increment })
    size = learned_size("ids with an increment of {increment}", ids, model, 10s)
    if size != expected { panic("the ids took {size} bytes") }
  }
}

// No learning that's accepted may make a symbol slow, however often it halves the counts. The
// symbols seldom repeat, which leaves the most counts to halve, and the limit for each is the
// same as for an id above.
fn check_any_learning() {
  for size in [1 << 12, 1 << 16, 1 << 20] {
    alphabet = alphabet_of_size(size)
    symbols = List.filled_by(200_000, i => 2 * i * 7919 % size)
    for (even, odd) in [(1, 1), (1, 0), (1000, 1000)] {
      counts = List.filled_by(size, i => if i % 2 == 0 { even } else { odd })
      for increment in [1, 256, 65_536, (1 << 23) - size] {
        for limit in [2 * (size + increment), 1 << 24] {
          model = Adaptive.with_counts(alphabet, counts, Learning { increment, limit })
          job = "symbols under {size} counts of {even} and {odd}, with {model.learning}"
          _ = learned_size(job, symbols, model, 1s)
        }
      }
    }
  }
}

fn main() {
  match Env.args() {
    ["tiles"] => check_tiles()
    ["contexts"] => check_contexts()
    ["tables"] => check_any_tables()
    ["ids"] => check_ids()
    ["learning"] => check_any_learning()
    else => panic("name one job")
  }
}
