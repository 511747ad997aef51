#!/bin/sh
# Runs the built program, $PROGRAM, on recordings of 80 million bits. It starts in an empty folder.
set -eu
. "$(dirname "$0")/helpers.sh"

size_of() { wc -c < "$1"; }

# Packs and unpacks a file, each within a time limit, and checks the packed file's size.
round_trip() {
  timeout 20 "$PROGRAM" pack "$1" -o "$1.anc"
  timeout 10 "$PROGRAM" unpack "$1.anc" -o "$1.back"
  cmp "$1" "$1.back"
  [ "$(size_of "$1.anc")" -le "$2" ] || fail "$1 packed to $(size_of "$1.anc") bytes, not $2"
}

head -c 10000000 /dev/urandom > noise
round_trip noise 10000017

head -c 10000000 /dev/zero > silence
round_trip silence 14

"$PROGRAM" make attract --bits 80000000 -o attract
round_trip attract 800000

# Static has the beat of a hold and no register, so every guess at a hold is tried in vain.
for hold in 2 5 20 4096; do
  "$PROGRAM" make static --hold "$hold" --bits 80000000 -o slow_static
  round_trip slow_static 10000017
done

# The wind's register starts afresh after 32,000 bits, and each playing is one stretch.
for hold in 2 5 333 1024; do
  "$PROGRAM" make wind --hold "$hold" --bits 80000000 -o slow_wind
  round_trip slow_wind $((10 + 14 * (2500 / hold + 1)))
  "$PROGRAM" show slow_wind.anc > listed
  [ "$(grep -vc "15-bit register, taps 6000, .* held for $((4 * hold))" listed)" = 1 ] ||
    fail "the wind's register wasn't found at $hold times its hold"
done

# Slower still, a tick of the circuit's is several of the register's. Each note is one stretch.
while read -r sound hold count; do
  "$PROGRAM" make "$sound" --hold "$hold" -o slower
  round_trip slower $((10 + 25 * count))
  [ "$("$PROGRAM" show slower.anc | wc -l)" = $((1 + count)) ] || fail "$sound fell apart at $hold"
done << EOF
wind 1025 1
wind 2048 1
wind 4096 1
siren 1000 6
coin 2000 3
EOF

# Earlier versions packed this dump to a file with the same checksum.
for sound in attract static laser silence wind static; do
  "$PROGRAM" make "$sound" --bits 40000008 -o -
done > dump
round_trip dump 12000000
[ "$(cksum < dump.anc)" = "1067338332 11385249" ] || fail "the dump was cut in other places"
for cores in 1 3; do
  STET_CORES=$cores "$PROGRAM" pack dump -o - | cmp - dump.anc
done

# Past 256 MB, the packed size has to be estimated. The silence at the end takes no room on the disk.
cp dump long
truncate -s 300000000 long
timeout 20 "$PROGRAM" pack long -o long.anc
[ "$(cksum < long.anc)" = "776610597 11385254" ] || fail "the long dump was packed differently"
"$PROGRAM" unpack long.anc -o - | cmp - long
rm long

# This input is slow because it has a cut every 30 bits or so.
awk 'BEGIN {
  zeros = "0000000000000000000000000000000000000000"
  ones = "1111111111111111111111111111111111111111"
  for (i = 0; i < 140000; i++) print substr(zeros, 1, 18 + rand() * 23) substr(ones, 1, 18 + rand() * 23)
}' > runs.txt
"$PROGRAM" pack --text runs.txt -o runs.txt.anc
"$PROGRAM" unpack runs.txt.anc --format text -o runs.txt.back
{ tr -d '\n' < runs.txt; echo; } | cmp - runs.txt.back
"$PROGRAM" unpack runs.txt.anc -o tenth 2> err
for _ in 1 2 3 4 5 6 7 8 9 10; do cat tenth; done | head -c 10000000 > runs
round_trip runs 9000000

head -c 5000000 noise.anc > short.anc
expect_refusal 1 truncated unpack short.anc -o refused

{ head -c 5000000 noise.anc; head -c 100 silence; tail -c +5000101 noise.anc; } > changed.anc
expect_refusal 1 checksum unpack changed.anc -o refused

cat noise silence | "$PROGRAM" pack - -o - | "$PROGRAM" unpack - -o - > piped
cat noise silence | cmp - piped

# Standard input may be a file, and a named input may be a pipe.
"$PROGRAM" pack - -o redirected.anc < attract
cmp attract.anc redirected.anc
mkfifo fifo
cat attract > fifo &
timeout 20 "$PROGRAM" pack fifo -o fifo.anc
wait
cmp attract.anc fifo.anc
