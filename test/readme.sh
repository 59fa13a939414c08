#!/bin/sh
# Runs each example in README.md in a user's project, and compares what it prints with the text
# that follows it there.
set -eu

package=$PWD
work=$(mktemp -d)
trap 'rm -rf "$work"' EXIT

awk -v work="$work" '
  /^```stet$/ { count += 1; file = work "/example" count ".stet"; next }
  /^```text$/ { file = work "/example" count ".text"; next }
  /^```$/ { file = "" }
  file { print > file }
' README.md

stet new "$work/user" tool empty >/dev/null
cd "$work/user"
stet add "$package" local/packedstrings >/dev/null
for example in "$work"/example*.stet; do
  cp "$example" src/main.stet
  stet run src/main.stet >"$work/printed"
  diff "${example%.stet}.text" "$work/printed"
done
