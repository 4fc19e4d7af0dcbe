#!/bin/sh
# Copies the README's length example into a program of its own, as a user would, and runs it.
set -eu

package=$PWD
scratch=$(mktemp -d)
trap 'rm -rf "$scratch"' EXIT
stet new "$scratch/user" tool empty >/dev/null
cd "$scratch/user"
stet add "$package" net/send_buffer >/dev/null

# The example is the code under the heading "Corrections".
example() {
  sed -n '/^## Corrections$/,/^```$/p' "$package/README.md" | sed '1,/^```stet$/d; $d'
}

# Runs the example with this many bytes after "hello", and checks what it sends and its exit code.
check() {
  padding=$(printf "%$1s" "" | tr ' ' x)
  example | sed "s/\"hello\"/\"hello$padding\"/" >src/main.stet
  stet build --dev -o tmp/example >/dev/null
  code=0
  sent=$(tmp/example) || code=$?
  echo "hello and $1 more bytes: sent '$sent', and exited with $code"
  [ "$sent" = "$2" ] && [ "$code" = "$3" ]
}

check 0 05hello 0
check 94 99helloxxx 0
check 95 "" 1
