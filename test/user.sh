#!/bin/sh
# Releases README.md's example as a user would. That mustn't have to prove this package again, which
# it would if a `pub` function here had a `proved require`.
set -eu

package=$PWD
project=$(mktemp -d)
trap 'rm -rf "$project"' EXIT
cd "$project"

stet new . tool empty
rm -rf src/main.tests test
sed -n '/^```stet$/,/^```$/p' "$package/README.md" | sed '/^```/d' > src/main.stet
stet add "$package" shop/uneven
stet release
out/main > printed
{
  printf '[4, 120]\ntrue\nscan at 0\nscan at 2\n1 rejected, and 1 left\n0\n116\n[120]\n'
  printf '3 pushed\nrefused, and still 3\n'
} | diff - printed

if [ -e proofs/found ]; then
  echo "a user's release had to search for this package's proofs" >&2
  exit 1
fi
