# The importer scripts share this. It leaves them in a new program that has added the package.
set -eu

package=$PWD
folder=$(mktemp -d)
trap 'rm -rf "$folder"' EXIT

stet new "$folder/importer" tool empty
cd "$folder/importer"
stet add "$package" you/ans
rm -f src/*.tests

release_and_run() {
  stet release
  out/main
}
