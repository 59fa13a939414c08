#!/bin/sh
# Proves importer/main.stet in a project of its own, which has added this package as a user would.
# Such a project proves our lemmas again, and can refuse one that passes here. It takes a minute or
# two. Run it from the package's folder.
set -eu

package=$PWD
work=$(mktemp -d)
trap 'rm -rf "$work"' EXIT

stet new "$work/user" tool empty >/dev/null
cd "$work/user"
stet add "$package" local/packedstrings
sed 's|^import packedstrings|import local/packedstrings|' "$package/slow/importer/main.stet" >src/main.stet
stet prove --thorough
