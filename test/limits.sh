#!/bin/sh
# Holds an optimized build to the limits on time and memory in bench/limits.stet.
set -eu

folder=$(mktemp -d)
trap 'rm -rf "$folder"' EXIT

stet build bench/limits.stet -o "$folder/limits"
for job in tiles contexts tables ids learning; do
  timeout 120 "$folder/limits" "$job"
done
