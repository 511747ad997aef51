# Notes

## Open questions about the spec
- Does "ten megabytes at any hold pack within about two seconds" have to hold on one core? The slowest known input, which README.md gives, takes up to 2.6 s on four cores and 9.6 s on one. The rule is taken to be about four.

## Rules that must always hold
1. I get back exactly the bits that I packed, however many there were, whatever they held, and wherever in a tick a stretch begins or ends.
2. A packed file that's cut short, or fails its checksum, is refused, and no part of it is played.
3. No file, however it was made, crashes the unpacker.
4. A recording with no pattern grows by only a few bytes.
5. A long stretch from a register of up to 64 bits is stored as the shortest register that plays it, at whatever hold it was played, and however long its runs are. A tie goes to the smallest hold.
6. Tens of millions of bits pack in seconds, and unpack faster.
7. A command that fails leaves my files as they were. The one limit is that a disk error just after the output takes its name may leave the whole new output, with exit code 2. The input stays.
8. No command writes to the file that it's reading, and only `pack --remove` removes it.
9. The files that I've already packed still play, and show as they did.
10. A sound and a seed always give the same bits, and a sound that's cut short is the start of the whole one, at any hold.
11. `--remove` never costs me a set bit of my recording, even when runs overlap. Once it exits with 0, FILE is gone, the packed file is there, and no failing run removes that or puts an older file in its place.
12. `--remove` refuses any OUT that `pack` does, but is only refused because of another run when there is one.
13. When root packs my recording with `--remove`, the packed file is mine.

## Other rules

### The search
- Ten megabytes at any hold pack within about two seconds, and unpack faster.
- A stretch of at least 400 ticks, at the hold of its shortest register, is stored as one stretch wherever it lies. A neighbouring register or silence may take samples at its ends that it also plays. A recording that's nothing else packs to one stretch, in at most 48 bytes.
- A register is used only if it saves at least a bit, counting the header of any kept stretch before it. The cuts are chosen greedily, so a stretch of under 400 ticks can be missed, or stored as a longer register with a hold of 1.
- A held register wins over the silences and runs of ones inside it. Finding it takes at least 56 ticks, so 56 equal runs of several hundred samples are one square wave, and 55 are 55 stretches. A tune of square-wave notes, each of at least 60 ticks and with a hold of 2 or more, takes at most one stretch a note.
- A sound whose runs are all multiples of a length over 4,096 is played at the largest hold that divides that length, by a register that's longer to match. Under 400 ticks, it can take more than 56 to be found.

### Sounds and formats
- The seed of `make` is 0 unless it's given. With that seed, no sound packs larger than it did before there were holds. That's at the sound's own length, and one that `--bits` repeats may pack larger.
- `make --hold` takes 1 to 4,096. Without `--bits`, it writes the whole sound, which is that many times as long.
- `pack --bits N` has to end in the input's last byte, and the bits after it aren't kept. It can't be given with `--text`. Raw output fills a last partial byte with zeros, and says on standard error how many bits there are.
- A text may have ASCII white space anywhere, which isn't kept. It's written as one line.
- WAV is only written, never read. It's mono, with 8,000 eight-bit samples a second, and a recording too long for its 4 GiB limit is refused.
- A packed file is also refused if anything follows its checksum, or if a stretch breaks the format.
- A recording has at most 2^59 bits, and an input file of over 2^55 bytes is refused with exit code 2. A few bytes can stand for an enormous recording, and `unpack` writes all of it. `show` gives the lengths without playing them.

### Inputs and outputs
- An output that's the input is refused with exit code 2, whether the file is named, linked to or redirected. That can't undo a shell's `>`, which empties the file first, or see through a pipe.
- An OUT that ends in `/`, or a symbolic link that leads to such a name, is refused with exit code 2, and the message names it or the link's target. No command makes a folder, or chooses a name inside one.
- A command that's killed leaves the old output, and may leave a hidden file beside it whose name ends in `.saving~`, as any command may on a disk that won't remove it. The next save to that output removes it, unless it's that command's input.
- A text, a file of up to 64 KB and a file on standard input are read whole, and read again if they're rewritten meanwhile. Any other file is read in pieces, and a change that's found stops the command with exit code 2. `unpack` may already have sent the earlier part down a pipe.
- `pack` finds such a change by the file's size and modification time. So it misses a write that changes neither, such as one through a memory mapping, or one that was already under way. It may then save a mix of old and new, or stop with exit code 101 and save nothing.
- For a recording of over 256 MB, `pack` estimates the packed size. If that's close to 256 MB or 32 GB and the estimate falls on the wrong side, it packs a second time, to the same file.

### `pack --remove`
Each refusal and failure here has exit code 2.
- OUT has to be an ordinary file or a new one, or a symbolic link to either, and an old one has to be readable. Anything else is refused before packing, and so is a FILE that the system says can't be removed.
- FILE is kept if it's written to, replaced or has its metadata changed during the pack, except in the instant between the last look and the removal. A FILE that's open for writing is only noticed on Linux, on a local disk, and by its owner or root. Otherwise it's removed.
- OUT is private until it takes FILE's nine permission bits and any access list, and has those and FILE's times, owner and group before it takes its name. Where it can't take the group, its group gets no more rights than everyone else. Where the system won't let it take the owner, it has the owner that a plain `pack` would give it.
- It fails if the permissions or times can't be set, if the disk keeps another mode or a date that's over two seconds off, or if a disk error or a lack of room keeps OUT from taking the owner.
- A kill or a power cut between the save and the removal leaves both files. If the removal can't be synced, it warns that a power cut may bring FILE back, and exits with 0.
- If FILE has to stay after OUT was saved, a new OUT is removed, and an old one is put back as a copy, with its permissions, group and modification time, and its owner where the system allows. If that fails too, the message says so.
- A run is only in the way of other `--remove` runs that use one of its two names, and only until it ends or is killed. A later run replaces its packed file, though that may be the only copy. Only runs on one machine see each other, and on a disk that ignores case they have to spell the name alike.
- No run can be seen in a folder that the user may not read, so there OUT has to be a new name. Nor can one be seen where another program has a byte-range lock on all of FILE's or OUT's folder, so that's refused, with a message that the folder is locked.
