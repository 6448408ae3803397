#!/bin/sh
# Releases README.md's examples as a user would. That mustn't have to prove this package again,
# which it would if a `pub` function here had a `proved require`.
set -eu

package=$PWD
project=$(mktemp -d)
trap 'rm -rf "$project"' EXIT
cd "$project"

# Prints README.md's nth block of code.
example() {
  awk -v n="$1" '/^```/ { inside = /stet/ && ++seen == n; next } inside' "$package/README.md"
}

# Releases src/main.stet, and compares what it prints with the argument.
check_prints() {
  stet release
  out/main > printed
  printf "$1" | diff - printed

  if [ -e proofs/found ]; then
    echo "a user's release had to search for this package's proofs" >&2
    exit 1
  fi
}

stet new . tool empty
rm -rf src/main.tests test
example 1 > src/main.stet
stet add "$package" shop/uneven
first='[4, 120]\ntrue\nscan at 0\nscan at 2\n'
check_prints "$first"

# The second example's lines go at the end of the first one's main.
{
  example 1 | sed '$d'
  example 2 | sed 's/^./  &/'
  echo '}'
} > src/main.stet
check_prints "${first}1 rejected, and 1 left\n0\n116\n[120]\n"

example 3 > src/main.stet
check_prints '3 pushed\nrefused, and still 3\n'
