# Reviews

## 2027-01-06, of f1f31bb

### Tried
- About 47,000 mixtures of registers, holds, noise and silence, and 11,000 tunes, built from known answers. Every one came back exactly. The tunes had no extra stretch, and the long stretches whose shortest register has the hold that they were built with were stored as that register. Trying the other kind by hand found the bug below.
- 1,500 forged files against an independent player, each also cut short and with a bit of its body flipped. Registers across the cores' pieces, on one core and on four. Bodies on either side of 256 MB, a 5 GB recording, and the program piped into itself.
- `--remove` with links of both kinds, odd names, streams and a killed save's leftover. With strace's delays and faults: a full or failing disk, a refused removal, a second run, and FILE added to, cut, moved or replaced. All of it ran as root, so real permissions weren't tried. Nor were power cuts.

### Bugs
**1. A long held register is missed if its runs are all multiples of a length over 4,096.** No bits are lost, but the file is far too large, and `show` doesn't give the register.

    anc make wind --hold 2048 -o wind.raw
    anc pack wind.raw -o wind.anc
    anc show wind.anc

- **The right answer** is one stretch in at most 48 bytes, by rule 5 and the first of the other rules in NOTES.md. The recording is 16,000 ticks of `30-bit register, taps 28000000, state 033ff3ff, held for 4096`, which is within both limits. These 26 bytes unpack to exactly wind.raw: `414e433111d8cfa00000077ffc001000000019ff9ff8ae65fa7e`.
- **The program** writes 13,557 bytes, with 3,994 silences and runs of ones. With `--hold 1024` it writes 22 bytes, and with `--hold 1025`, 13,058.
- **A smaller case** is 1,024 bytes of 00 and 1,024 of ff, 100 times over. That's 400 ticks of `3-bit register, taps 7, state 1, held for 4096`, which takes 19 bytes. The program writes 200 stretches in 673. `siren --hold 1000` and `coin --hold 2000` fall apart in the same way.

### For the owner to decide
NOTES.md or README.md already allows the first six. Each was tried, and could hurt a user.
1. **A failing run can delete the packed file of a run that succeeded.** Start `pack r -o o --remove`, with no `o` yet, and hold up its first sync (`strace -f -e inject=fsync:delay_enter=1000000:when=1`). Meanwhile run the same command, which exits with 0, and then write a new capture to `r`. The first run exits with 2 and removes `o`, so no copy of the first recording is left. NOTES.md only says that one run could *replace* the other's file.
2. **Where the system won't say whether FILE is open for writing, it's removed with no warning.** With that question made to fail, a paused recorder's file was removed with exit code 0, and what it wrote next was lost. By std's manual, another user's file and a disk that isn't local get no answer either. A write just before the removal was lost too, when the removal was held up.
3. **`--bits` with `--remove` drops set bits for good.** The bytes `ab ff` with `--bits 9 --remove` exit with 0, print nothing, and come back as `ab 80`. A length that's mistyped by a few bits used to leave the original.
4. **A disk error just after the output's rename** exits with 2, but the old output has been replaced, with or without `--remove`. README.md allows that, and rule 7 doesn't. The recording stays.
5. **An old output that's put back is a copy,** so it's no longer the same file as its other hard links.
6. **A plain `pack` of a file that's being written through a memory mapping** saved a mix of old and new with exit code 0, five times out of five. `--remove` refused it.
7. **A private recording becomes readable by all.** With a umask of 022, `--remove` on a FILE of mode 600 leaves a new OUT of mode 644. The capture's date goes too.
8. **Is three seconds "about two"?** Ten megabytes of the 65 bits `0d7c6f4e2ec1e07d7`, held for 2 and repeated, pack in 2.9 s on four cores and 9.4 s on one. What README.md calls the slowest found took 0.5 s here, against its 0.24 s. So this machine is slower, and it isn't counted as a bug, but that row is far from the slowest.

## 2027-01-07, of 129791b

The code hasn't changed since the review above, so its bug and its questions stand. This one looked elsewhere, and found no way to lose a packed bit.

### Tried
- About 270,000 long stretches, mostly from awkward registers: sparse taps, repeated factors, and states that look like a silence, a square wave or a larger hold. They lay among neighbours of related holds, and most were in recordings of 30 million bits. Each was stored as the rules say, and moving a recording along didn't change its cuts. Runs like those of the bug above were left out.
- 115,000 tunes whose neighbouring holds are equal, multiples or one apart, and 55 and 56 equal runs at 1,300 lengths. Packed files inside packed files.
- Every sound, slowed, cut and as WAV, against a model, which found the bug below. A WAV on either side of its limit, a text of 4.4 GB, and 4.5 GB through pipes.
- 1,080 files packed by d1b370d, from before there were holds. All play and show as they did.
- 12,000 patterns meant to be slow. None was slower than item 8 above, and unpacking was far faster on the slowest.
- Real permissions, as root without its capabilities: read-only, unreadable and other owners' files, and read-only, unlistable and sticky folders. Item 2 above is real: another owner's file was removed while it was open for writing, with exit code 0.
- Plain `pack` and `unpack` with failing reads and writes, and with the input cut, added to, overwritten, replaced or removed. Closed, full and non-blocking streams, standard input partway through a file, limits on open files and file size, and 16 saves to one name at once. Power cuts still weren't tried.

### Bugs
**1. `make --bits` changes the end of static when it cuts it.** This is minor: it only affects made-up sounds, and they still pack and unpack exactly.

    anc make static --format text -o - | head -c 16    # 1001100111101100
    anc make static --format text --bits 16 -o -       # 1111001010110100
    anc make static --format text --bits 8 -o -        # 10110100

- **The right answer** is the start of the whole sound, so `1001100111101100` and `10011001`. README.md says that `--bits` cuts a sound to a length, and NOTES.md that a sound and a seed always give the same bits.
- **The program** exits with 0, and up to 63 of the last bits aren't the sound's. That happens at 3,882 of the 4,001 lengths from 0 to 4,000. It happens with `--hold` too, and when `attract` is cut during its static, as by `--bits 135423`. The other eight sounds were cut correctly at 1,000 lengths each.

### For the owner to decide
NOTES.md or README.md already allows the first four.
1. **A pipe whose first command fails replaces the output with an empty recording.** If x.anc has lost its last byte, `anc unpack x.anc -o - | anc pack - -o x.anc` says that it's truncated, but exits with 0 and leaves 9 bytes that play nothing. The damaged file still had all of its stretches. That's the natural way to repack an old file now that there are holds.
2. **A file of 18 bytes can fill the disk, and Ctrl-C doesn't give the room back.** `414e43310901d800000000000000a751e9da` is 2^59 bits of silence. Interrupting its `unpack` after two seconds left a hidden `.saving~` file of 4.1 GB, which only another save to the same output removes.
3. **`--remove` gives no warning when the output's folder can't be synced.** With OUT in another folder, of mode 333, that sync failed, and FILE was removed with exit code 0. The packed file itself was synced. It does warn of the harmless case, where the removal can't be synced.
4. **Notes of under 56 ticks fall apart once they're slowed.** `laser --hold 20` is 22 square waves and a rest, but packs to 227 stretches in 632 bytes, against 23 in 138 unslowed.
5. **`--remove` removes a write-protected FILE** (mode 444) without a word, though a write-protected OUT is refused. An archivist may have protected the originals against just that.
6. **Does "no sound packs larger than it did" cover a repeated sound?** It holds at each sound's own length, for seeds 0 to 99. But `make coin --bits 10000000` packs to 20,007 bytes, against 19,548 before there were holds.
