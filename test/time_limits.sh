#!/bin/sh
# Runs built/time_limits.stet. Its times are for an optimized program, which a .stet script isn't.
set -eu

work=$(mktemp -d)
trap 'rm -rf "$work"' EXIT

stet build test/built/time_limits.stet -o "$work/program"
"$work/program"
