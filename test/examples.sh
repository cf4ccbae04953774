#!/bin/sh
# Runs each example in README.md and docs/ as a user would, and compares what it prints with its
# comments.
. test/importer.inc

awk -v folder="$folder" '
  /^```$/ { file = "" }
  file { print > file }
  /^```stet$/ { file = folder "/" ++count ".example" }
' "$package/README.md" "$package"/docs/*.md

for example in "$folder"/*.example; do
  cp "$example" src/main.stet
  stet run > "$folder/printed"
  sed -n 's|.*Console.print(.*)  // ||p' "$example" | diff - "$folder/printed"
done
