# Notes

## Open questions about the spec
None.

## Rules that must always hold
1. I get back exactly the bits that I packed, however many there were, whatever they held, and wherever in a tick a stretch begins or ends.
2. A packed file that's cut short, or fails its checksum, is refused, and no part of it is played.
3. No file, however it was made, crashes the unpacker.
4. A recording with no pattern grows by only a few bytes.
5. A long stretch from a register of up to 64 bits is stored as the shortest register that plays it, at whatever hold it was played, and however long its runs are. A tie goes to the smallest hold.
6. Tens of millions of bits pack in seconds, and unpack faster.
7. A command that fails leaves my files as they were. The one limit is that a disk error just after the output takes its name may leave the whole new output, with exit code 2. The input stays.
8. No command writes to the file that it's reading.
9. The files that I've already packed still play, and show as they did.
10. When `pack --remove` exits with 0, the packed file is there and FILE is gone.
11. Without `--remove`, no command removes its input.
12. Once a `--remove` run exits with 0, no failing run removes its packed file or puts an older file in its place, whatever the timing.
13. `--remove` never costs me a set bit of my recording, even when two runs overlap.
14. A sound that's cut short is the start of the whole sound, for any seed and hold.
15. Any OUT that `pack` refuses is refused with `--remove` too, and my files stay as they were.
16. When root packs my recording with `--remove`, the packed file is mine.
17. `--remove` is only refused because of another run when there is one.

## Other rules
- A stretch of at least 400 ticks is stored as one stretch, wherever it lies. Its ticks are counted at the hold of its shortest register. A neighbouring register or silence may take samples at its ends that it also plays. A recording that's nothing else packs to one stretch, in at most 48 bytes.
- Where a held register is found, it wins over the silences and runs of ones inside it, however long a tick is. Finding it takes at least 56 ticks, so 56 equal runs of several hundred samples are one square wave, and 55 are 55 stretches.
- A sound whose runs are all multiples of a length over 4,096 is played at the largest hold that divides that length, by a register that's longer to match. Under 400 ticks, it can take more than 56 to be found.
- A tune of square-wave notes, each of at least 60 ticks and with a hold of 2 or more, takes at most one stretch a note.
- With seed 0, no sound packs larger than it did before there were holds. That's at the sound's own length, and one that `--bits` repeats may pack larger. Ten megabytes at any hold pack within about two seconds, and unpack faster.
- `make --hold` refuses anything but 1 to 4,096, with exit code 2. Without `--bits`, it writes the whole sound, which is that many times as long.
- A recording that ends partway through a byte is given by `--bits` or `--text`. The packed file keeps the exact length.
- Raw output fills a last partial byte with zeros, and says on standard error how many bits there are. To pack it again, give that number as `--bits`.
- `pack --bits N` has to end in the input's last byte, so that a mistyped length can't drop the rest. The bits after it in that byte aren't kept, so with `--remove` it's refused with exit code 2 if any of them is 1. It can't be given with `--text`.
- A text may have ASCII white space anywhere, which isn't kept. It's written as one line.
- A register, held or not, is used only if it saves at least a bit, counting the header of any kept stretch before it. The cuts are chosen greedily, so they aren't always the best, and a stretch of under 400 ticks can be missed, or stored as a longer register with a hold of 1.
- A packed file is also refused if anything follows its checksum, or if a stretch breaks the format, as by a hold or a first tick that's out of range. A recording has at most 2^59 bits, and an input file of over 2^55 bytes is refused with exit code 2.
- A few bytes can stand for an enormous recording, and `unpack` writes all of it, with no limit. `show` gives the lengths without playing them.
- An empty input is a recording. So a pipe whose first command fails replaces OUT with an empty one, and exits with 0.
- `-o` is required, and replaces an existing file. A `-` means standard input or output.
- If the output is the input, the command stops with exit code 2, whether the file is named, linked to or redirected. That includes `show`. It can't undo a shell's `>`, which empties the file first, or see through a pipe.
- A command that's killed, as by Ctrl-C, leaves the old output, and may leave a hidden file beside it whose name ends in `.saving~`. Any command may leave one on a disk that won't remove it. The next save to that output removes it, unless it's that command's input.
- `--remove` removes FILE only once the packed file is synced. A kill or a power cut in between leaves both. If the removal itself can't be synced, it warns that a power cut may bring FILE back, and exits with 0.
- `--remove` removes a write-protected FILE.
- With `--remove`, OUT has to be an ordinary file or a new one, or a symbolic link to either. An old OUT has to be readable, so that it can be put back. Anything else is refused with exit code 2 before packing, and so is a FILE that the system says can't be removed.
- An OUT that ends in `/`, or a symbolic link that leads to such a name, is refused with exit code 2, whether or not there's such a folder. The message names it, or the link's target. No command makes a folder, or chooses a name inside one.
- With `--remove`, OUT takes FILE's nine permission bits, times, owner, group and any access list before it takes its name, whether it's new or replaced. Where it can't take the group, its group gets no more rights than everyone else. Where the system won't let it take the owner, as for an ordinary user, its owner is the same as without `--remove`, and that's no failure.
- If those permissions or times can't be set, or a disk error or a lack of room keeps it from taking the owner, the command stops with exit code 2. So it does on a disk that keeps another mode instead, as exFAT may, or a date that's over two seconds off.
- With `--remove`, the packed file is private until it has FILE's permissions, whoever could open the old OUT.
- With `--remove`, a FILE of any size that's written to, replaced or has its metadata changed during the pack is kept, with exit code 2. A change in the instant between the last look and the removal is missed.
- `--remove` refuses a FILE that's open for writing, with exit code 2. Only Linux tells that, and only to the file's owner or root.
- If the removal fails, or FILE turns out to have to stay after OUT was saved, a new OUT is removed, and an old one is put back as a copy, with its permissions, group and modification time, and its owner wherever the system allows. If that fails too, the message says so.
- While a `--remove` run is using a name as its FILE or its OUT, another that would use it as either is refused with exit code 2, and changes nothing. Runs on other names go ahead, even in the same folder, within the limit that README.md gives. A killed run blocks nothing.
- If another program has a byte-range lock on all of FILE's or OUT's folder, no run can be seen there, so `--remove` is refused with exit code 2, and says that the folder is locked.
- A `--remove` run that starts after another has ended replaces that one's packed file, as any `-o` does, though that may be the only copy.
- Only runs on one machine see each other, and on a disk that ignores case they have to spell the name alike. Commands without `--remove` neither wait nor are refused.
- In a folder that the user may not read, a run can't tell whether another is using a name. So there `--remove` saves only to a new OUT, and exits with 2 if the name is taken.
- An input file of over 64 KB is read in pieces, so it shouldn't be written to meanwhile. If it's written to or added to during `pack`, or `unpack` or `show` finds that a part has changed, the command stops with exit code 2. An output file is then left as it was, but `unpack` may already have sent the earlier part down a pipe.
- `pack` goes by the file's size and modification time. So it misses a write that changes neither, such as one through a memory mapping, or one that was already under way when it opened the file. It may then save a mix of old and new, or stop with exit code 101 and save nothing.
- A text, a smaller file and a file on standard input are read whole, and read again if they're rewritten meanwhile.
- For a recording of over 256 MB, `pack` estimates the packed size from samples. If that's close to 256 MB or 32 GB and the estimate falls on the wrong side, it packs a second time. The file is the same either way.
- WAV is only written, never read. It's mono, with 8,000 eight-bit samples a second, and a recording too long for its 4 GiB limit is refused.
- A sound and a seed always give the same bits. The seed is 0 unless it's given.
