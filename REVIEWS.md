# Reviews

## 2027-01-06, of f1f31bb

### Tried
- About 47,000 mixtures of registers, holds, noise and silence, and 11,000 tunes, built from known answers. Every one came back exactly. The tunes had no extra stretch, and the long stretches whose shortest register has the hold that they were built with were stored as that register. Trying the other kind by hand found the bug below.
- 1,500 forged files against an independent player, each also cut short and with a bit of its body flipped. Registers across the cores' pieces, on one core and on four. Bodies on either side of 256 MB, a 5 GB recording, and the program piped into itself.
- `--remove` with links of both kinds, odd names, streams and a killed save's leftover. With strace's delays and faults: a full or failing disk, a refused removal, a second run, and FILE added to, cut, moved or replaced. All of it ran as root, so real permissions weren't tried. Nor were power cuts.

### Bugs
**1. A long held register is missed if its runs are all multiples of a length over 4,096.** No bits are lost, but the file is far too large, and `show` doesn't give the register.

    anc make wind --hold 2048 -o wind.raw
    anc pack wind.raw -o wind.anc
    anc show wind.anc

- **The right answer** is one stretch in at most 48 bytes, by rule 5 and the first of the other rules in NOTES.md. The recording is 16,000 ticks of `30-bit register, taps 28000000, state 033ff3ff, held for 4096`, which is within both limits. These 26 bytes unpack to exactly wind.raw: `414e433111d8cfa00000077ffc001000000019ff9ff8ae65fa7e`.
- **The program** writes 13,557 bytes, with 3,994 silences and runs of ones. With `--hold 1024` it writes 22 bytes, and with `--hold 1025`, 13,058.
- **A smaller case** is 1,024 bytes of 00 and 1,024 of ff, 100 times over. That's 400 ticks of `3-bit register, taps 7, state 1, held for 4096`, which takes 19 bytes. The program writes 200 stretches in 673. `siren --hold 1000` and `coin --hold 2000` fall apart in the same way.

### For the owner to decide
NOTES.md or README.md already allows the first six. Each was tried, and could hurt a user.
1. **A failing run can delete the packed file of a run that succeeded.** Start `pack r -o o --remove`, with no `o` yet, and hold up its first sync (`strace -f -e inject=fsync:delay_enter=1000000:when=1`). Meanwhile run the same command, which exits with 0, and then write a new capture to `r`. The first run exits with 2 and removes `o`, so no copy of the first recording is left. NOTES.md only says that one run could *replace* the other's file.
2. **Where the system won't say whether FILE is open for writing, it's removed with no warning.** With that question made to fail, a paused recorder's file was removed with exit code 0, and what it wrote next was lost. By std's manual, another user's file and a disk that isn't local get no answer either. A write just before the removal was lost too, when the removal was held up.
3. **`--bits` with `--remove` drops set bits for good.** The bytes `ab ff` with `--bits 9 --remove` exit with 0, print nothing, and come back as `ab 80`. A length that's mistyped by a few bits used to leave the original.
4. **A disk error just after the output's rename** exits with 2, but the old output has been replaced, with or without `--remove`. README.md allows that, and rule 7 doesn't. The recording stays.
5. **An old output that's put back is a copy,** so it's no longer the same file as its other hard links.
6. **A plain `pack` of a file that's being written through a memory mapping** saved a mix of old and new with exit code 0, five times out of five. `--remove` refused it.
7. **A private recording becomes readable by all.** With a umask of 022, `--remove` on a FILE of mode 600 leaves a new OUT of mode 644. The capture's date goes too.
8. **Is three seconds "about two"?** Ten megabytes of the 65 bits `0d7c6f4e2ec1e07d7`, held for 2 and repeated, pack in 2.9 s on four cores and 9.4 s on one. What README.md calls the slowest found took 0.5 s here, against its 0.24 s. So this machine is slower, and it isn't counted as a bug, but that row is far from the slowest.
