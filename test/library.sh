#!/bin/sh
# Adds the library to a new project, as its users do, and calls it from there.
set -eu

library=$PWD
scratch=$(mktemp -d)
trap 'rm -rf "$scratch"' EXIT
cd "$scratch"

stet new caller tool empty
cd caller
stet add "$library" cars/unwind

# Callers copy README.md's example, so that's the program. The `must` line makes the caller's own
# proof go through the library.
{
  echo 'must not panic'
  sed -n '/^```stet$/,/^```$/p' "$library/README.md" | grep -v '^```'
} > src/main.stet
stet prove
test "$(stet run)" = 'seller pays 13955.00'
