#!/bin/sh
# Proves, releases and runs new projects that use the package. A caller's release proves some of the
# package's claims again, with its own types and functions, so it can fail where the package's passes.
set -eu

package=$PWD
scratch=$(mktemp -d)
trap 'rm -rf "$scratch"' EXIT

# Prints the block of Stet code in README.md that has the text $1.
example() {
  awk -v wanted="$1" '
    /^```$/ && index(block, wanted) { printf "%s", block }
    /^```/ { block = ""; next }
    { block = block $0 "\n" }
  ' "$package/README.md"
}

# Makes a project of the program that the function $1 prints, and expects its release to print $2.
expect_released() (
  stet new "$scratch/$1" tool empty
  cd "$scratch/$1"
  stet add "$package" local/sentences
  "$1" > src/main.stet
  stet prove
  stet release
  out/main > printed 2>&1
  printf '%s\n' "$2" | diff - printed
)

first_example() { example 'fn main'; }

expect_released first_example "$(sed -n '/^    rejected/,/^$/s/^    //p' README.md)"
