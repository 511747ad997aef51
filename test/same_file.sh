#!/bin/sh
# $PROGRAM mustn't write to the file that it's reading. It takes a real shell to redirect a stream.
set -eu

fail() {
  echo "$1"
  exit 1
}

"$PROGRAM" make thunder -o raw
"$PROGRAM" pack raw -o packed

cp packed file
code=0
"$PROGRAM" unpack - --format wav -o file < file 2> err || code=$?
cmp -s packed file || fail "the input was replaced, with exit code $code"
[ "$code" = 2 ] || fail "expected exit code 2, but got $code"
