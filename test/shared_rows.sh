#!/bin/sh
# Runs built/shared_rows.stet. Its times are for an optimized program, which a .stet script isn't.
set -eu

work=$(mktemp -d)
trap 'rm -rf "$work"' EXIT

stet build test/built/shared_rows.stet -o "$work/program"
"$work/program"
