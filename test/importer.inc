# Leaves a script in a new program that has added the package, as a user's would have.
#
# A user's release proves things that the package's own can't, so these scripts each make one:
# - advice_*.sh guard README.md's advice on panics. A program that follows it has to be released,
#   whichever calls it makes.
# - symbols_*.sh guard against claims that only hold of Int. An importer proves some of the
#   package's claims again for its own types of symbol, and isn't released if one fails.
# They're separate scripts so that each takes under a minute with an empty cache.
set -eu

package=$PWD
folder=$(mktemp -d)
trap 'rm -rf "$folder"' EXIT

stet new "$folder/importer" tool empty
cd "$folder/importer"
stet add "$package" you/ans
rm -f src/*.tests

# Releases the program whose src/main.stet is on standard input, and runs it. Only what the program
# prints goes to standard output.
release_and_run() {
  cat > src/main.stet
  stet release >&2 && out/main
}
