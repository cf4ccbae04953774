// Symbols that are just the numbers from 0. This isn't a .tests file, since the programs in test/
// and bench/ use it too.

import ans { Alphabet, Table }

// A size or a step that a test draws.
pub type UpTo300 = Int where 1 <= it <= 300

pub fn numbers(size: Size) -> List<Int> { List.filled_by(size, i => i) }

pub fn alphabet_of_size(size: Size) -> Alphabet<Int> { Alphabet.of(numbers(size)) }

pub fn table_of(counts: [Int]) -> Table<Int> { Table.new(alphabet_of_size(counts.size), counts) }
