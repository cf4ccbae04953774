#!/bin/sh
# Releases a program whose symbols are ratios, which have an `==` of their own.
. test/symbol_types.inc

cat > src/main.stet <<'END'
import ./trips { chosen, keyed }

type Ratio { top: Int, bottom: Int }

Ratio is Equal {
  fn equals(self, other: Self) -> Bool { @top * other.bottom == other.top * @bottom }
}

fn main() {
  ratios: List<Ratio> = [Ratio { top: 1, bottom: 2 }, Ratio { top: 3, bottom: 4 }]
  is_right = keyed<Int>([1, 2]) == [1, 2] and chosen(ratios) == ratios
  if not is_right { panic("the symbols didn't read back") }
}
END

release_and_run
