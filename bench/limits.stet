// Jobs that have a limit on their time or memory. test/limits.sh runs each in a process of its own.
// Time is the processor's, so that other work on the machine doesn't count.

import ans { Alphabet, Table }
import unix { Process }

data Usage { time: Duration, peak_bytes: Int }

fn usage() -> Usage {
  :ok(user, system, peak_bytes) = Process.resource_usage() else panic("usage can't be read")
  Usage { time: 1us * (user + system), peak_bytes }
}

fn timed<T: Owned, E>(job: Str, limit: Duration, work: fn() -> T fails E) -> T fails E {
  start = usage().time
  answer = work()
  taken = usage().time - start
  Console.print("{job} took {taken}")
  if taken >= limit { panic("{job} should take under {limit}") }
  answer
}

fn numbers(size: Size) -> Alphabet<Int> { Alphabet.of(List.filled_by(size, i => i)) }

// Twelve million 12-bit values, in tiles of 16 by 16.
fn check_tiles() {
  alphabet = numbers(4096)
  tiles = List.filled_by(46_875, t => List.filled_by(256, i => 2040 + (t + i * i) % 17))
  packed = timed("packing tiles", 10s, () => tiles.map(tile => ans.pack(tile, alphabet)))
  sizes = packed.map(bytes => bytes.size)
  if (sizes[0], sizes[..1000].sum(), sizes.sum()) != (135, 133_821, 6_272_979) {
    panic("the tiles packed to other sizes")
  }

  unpacked = timed("unpacking them", 10s, () => packed.map(each => ans.unpack(each, alphabet, 256)))
  if unpacked != tiles { panic("the tiles didn't read back") }
}

// A table for each pair of bytes.
fn check_contexts() {
  alphabet = numbers(256)
  saved_size = timed("making and saving tables", 5s, () => {
    tables = List.filled_by(65_536, context => {
      Table.new(alphabet, List.filled_by(256, i => if i == context % 256 { 1000 } else { 1 }))
    })

    tables.sum(model => model.save().size)
  })

  if saved_size != 652_800 { panic("the tables saved in {saved_size} bytes") }
  Console.print("they took {usage().peak_bytes >> 20} MiB")
  if usage().peak_bytes >= 1 << 30 { panic("the tables should take under 1 GiB") }
}

fn main() {
  match Env.args() {
    ["tiles"] => check_tiles()
    ["contexts"] => check_contexts()
    else => panic("name one job")
  }
}
