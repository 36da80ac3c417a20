#!/bin/sh
# Runs each program in README.md as it says to, and compares what it prints with the text below it.
set -eu

package=$PWD
scratch=$(mktemp -d)
trap 'rm -rf "$scratch"' EXIT

cd "$scratch"
stet new . tool empty >/dev/null
stet add "$package" local/recut >/dev/null

# Prints the fenced block that has this language and this number.
block() {
  awk -v fence='```'"$1" -v wanted="$2" '
    /^```/ { inside = ($0 == fence && ++seen == wanted); next }
    inside' "$package/README.md"
}

count=$(grep -c '^```stet$' "$package/README.md")
for number in $(seq "$count"); do
  block stet "$number" >src/main.stet
  stet run >printed.txt
  block text "$number" | diff - printed.txt
done
