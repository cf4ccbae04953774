#!/bin/sh
# Runs each example in README.md as a user would, and compares what it prints with its comments.
set -eu

package=$PWD
folder=$(mktemp -d)
trap 'rm -rf "$folder"' EXIT

stet new "$folder/reader" tool empty
cd "$folder/reader"
stet add "$package" you/ans
rm -f src/*.tests
awk -v folder="$folder" '
  /^```$/ { file = "" }
  file { print > file }
  /^```stet$/ { file = folder "/" ++count ".example" }
' "$package/README.md"

for example in "$folder"/*.example; do
  cp "$example" src/main.stet
  stet run > "$folder/printed"
  sed -n 's|.*Console.print(.*)  // ||p' "$example" | diff - "$folder/printed"
done
