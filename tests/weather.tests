// The alphabet, the table and the message of README.md's first example, for tests to share.

import ans { Alphabet, Table }

pub type Weather = sun | rain | snow

pub fn weather() -> Alphabet<Weather> { Alphabet.of(copy Weather.all) }

pub fn climate() -> Table<Weather> { Table.new(weather(), [90, 9, 1]) }

pub fn days() -> List<Weather> {
  List.filled_by(1000, day => if day % 10 == 0 { Weather.rain } else { Weather.sun })
}
