# Notes

## Open questions about the spec
- The spec doesn't say how a recording that ends partway through a byte is handed over, and a plain file can't say so itself. Here `pack` takes the length as `--bits N`, or reads a text of 0s and 1s. The packed file keeps the exact length.

## Rules that must always hold
1. I get back exactly the bits that I packed, however many there were and whatever they held.
2. A packed file that's cut short, or fails its checksum, is refused, and no part of it is played.
3. No file, however it was made, crashes the unpacker.
4. A recording with no pattern grows by only a few bytes.
5. A long stretch from a register of up to 64 bits is stored as the shortest register that plays it.
6. Tens of millions of bits pack in seconds, and unpack faster.
7. A command that fails leaves my files as they were.
