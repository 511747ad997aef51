#!/bin/sh
# Tries `pack --remove` on a real disk, and under the built program's limits on what it may edit.
set -eu
. "$(dirname "$0")/helpers.sh"

# Takes a part of the refusal's message, and then pack's arguments.
expect_kept() {
  reason=$1
  shift
  expect_refusal 2 "$reason" pack --remove "$@"
  cmp original captures/raw
}

mkdir captures archive
"$PROGRAM" make attract --bits 80000000 -o original
"$PROGRAM" pack original -o expected
ln -s archive/packed link

for arguments in \
  "captures/raw -o archive/packed --remove" \
  "--remove captures/raw --out=archive/packed" \
  "--bits 80000000 -o link --remove captures/raw" \
  "--remove -o archive/packed -- archive/../captures/raw"; do
  ln original captures/raw
  printed=$("$PROGRAM" pack $arguments 2>&1) || fail "$arguments: $printed"
  [ -z "$printed" ] || fail "$arguments: it printed $printed"
  [ -z "$(ls -A captures)" ] || fail "$arguments: the recording is still there"
  cmp expected archive/packed
  rm archive/packed
done

cp original captures/raw
ln -s captures/raw soft
mkfifo fifo
for input in soft fifo /dev/null /dev/stdin -; do
  expect_kept --remove "$input" -o refused < captures/raw
done

for output in fifo /dev/null /dev/stdout /dev/stderr /dev/fd/1 -; do
  expect_kept --remove captures/raw -o "$output"
done

ln -s refused/ to_missing
ln -s archive/ to_folder
for output in refused/ archive/ captures/raw/ to_missing to_folder; do
  expect_kept "$output" captures/raw -o "$output"
done

# A recorder still has the file open.
exec 3>> captures/raw
expect_kept "open for writing" captures/raw -o refused 3>&-
exec 3>&-

# The packed file takes the recording's permissions and date, whatever the umask and the old output.
umask 027
for mode in 600 666 444; do
  cp original dated
  chmod "$mode" dated
  touch -t 200101020304 dated stamp
  "$PROGRAM" pack dated -o heir --remove
  [ -n "$(find heir -perm "$mode" ! -newer stamp)" ] || fail "mode $mode: $(ls -l heir)"
  [ -z "$(find stamp -newer heir)" ] || fail "mode $mode: the packed file is too old"
done

# Where this user may give a file away, the packed file is the recording's owner's, whether it's new
# or a second user's.
cp original owned
if chown 1000 owned 2> /dev/null; then
  chmod 644 heir
  for output in new_heir heir; do
    cp original owned
    chown 1000 owned
    chown 1001 heir
    "$PROGRAM" pack owned -o "$output" --remove
    [ -n "$(find "$output" -user 1000)" ] || fail "the wrong owner: $(ls -ln "$output")"
  done
fi

# These two names stand for the same byte of their folder.
cp original captures/plumless
"$PROGRAM" pack captures/plumless -o archive/../captures/buckeroo --remove
cmp expected captures/buckeroo
rm captures/buckeroo

# Of several runs at once, one succeeds, and the others change nothing.
for _ in 1 2 3 4 5; do
  cp original captures/raw
  runs= codes=
  for _ in 1 2 3 4; do
    "$PROGRAM" pack captures/raw -o archive/packed --remove 2> /dev/null &
    runs="$runs $!"
  done

  for run in $runs; do
    code=0
    wait "$run" || code=$?
    codes="$codes $code"
  done

  [ "$(printf '%s\n' $codes | sort | tr -d '\n')" = 0222 ] || fail "the runs exited with$codes"
  [ "$(ls -A captures)$(ls -A archive)" = packed ] || fail "other files were left"
  cmp expected archive/packed
done
