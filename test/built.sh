#!/bin/sh
# Runs each program in built/. Their times are for an optimized program, which a .stet script isn't.
set -eu

work=$(mktemp -d)
trap 'rm -rf "$work"' EXIT

for source in test/built/*.stet; do
  echo "$source"
  stet build "$source" -o "$work/program"
  "$work/program"
done
