#!/bin/sh
# $PROGRAM mustn't write to the file that it's reading, however each of them reaches it. It takes a
# real shell to redirect a stream.
set -eu
. "$(dirname "$0")/helpers.sh"

"$PROGRAM" make thunder -o raw
"$PROGRAM" make thunder --format text -o text
"$PROGRAM" pack raw -o packed
for file in a b; do
  : > $file
  ln $file $file.hard
  ln -s $file $file.soft
done

# Each of these is a command line, in which @ stands for a file.
inputs='@
@.hard
@.soft
- < @
- 0<> @
/dev/stdin < @'

outputs='-o @
-o @.soft
-o - >> @
-o - 1<> @
-o /dev/stdout >> @'

# Runs a command from the file a, which starts as a copy of the original, to the file that's named.
run() {
  rm a a.hard && cp "$original" a && ln a a.hard && : > b
  line="$command $(echo "$input" | sed s/@/a/) $(echo "$output" | sed "s/@/$1/")"
  code=0
  eval "\"\$PROGRAM\" $line" 2> err || code=$?
  cmp -s "$original" a || fail "$line: the input was changed"
}

# Tries a command with each way to give its input, and each of these ways to give its output.
try_all() {
  command=$1 original=$2 expected=$3
  IFS='
'
  for input in $inputs; do
    for output in $4; do
      run a
      [ "$code $(cat err)" = "2 anc: the output would replace the input" ] ||
        fail "$line: it wasn't refused"
      run b
      { [ "$code" = 0 ] && cmp -s "$expected" b; } || fail "$line: the output is wrong"
    done
  done
}

"$PROGRAM" unpack packed --format wav -o wav
"$PROGRAM" show packed > listing
"$PROGRAM" pack --text text -o packed_text

try_all pack raw packed "$outputs"
try_all "pack --text" text packed_text "$outputs"
try_all "unpack --format wav" packed wav "$outputs"
try_all show packed listing '>> @
1<> @'

# A save to b removes what a killed one left under this name, but not if that's its input.
leftover=.b.af63df4c8601f1a5.saving~
ln -s $leftover leftover.soft
for command in pack unpack; do
  for input in $leftover leftover.soft - /dev/stdin; do
    cp packed $leftover
    "$PROGRAM" $command $input -o b < $leftover
    cmp -s packed $leftover || fail "$command $input: the input was removed"
  done
done
"$PROGRAM" pack raw -o b
[ ! -e $leftover ] || fail "a leftover that wasn't the input stayed"

# A device, such as a terminal, may be both streams.
"$PROGRAM" pack - -o - < /dev/null > /dev/null || fail "one device was refused as both streams"
