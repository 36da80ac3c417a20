#!/bin/sh
# Releases and runs each program as a user would, in a project of its own that has added this
# package. Our own proofs don't show that this works, since an importer checks generic code again
# for its own types. With no arguments, it takes just one small program that makes all four calls.
set -eu

[ $# -gt 0 ] || set -- importers/calls.stet

package=$PWD
scratch=$(mktemp -d)
trap 'rm -rf "$scratch"' EXIT

cd "$scratch"
stet new . tool empty >/dev/null
rm -f src/*.tests
stet add "$package" local/recut >/dev/null

failed=0
for program in "$@"; do
  echo "$program:"
  sed 's|^import recut|import local/recut|' "$package/$program" >src/main.stet
  stet release && out/main || failed=1
done

exit $failed
