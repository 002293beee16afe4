# Notes

## Open questions about the spec
- **What does a pointer look like?** The spec doesn't say. Here it's little-endian, has 8 or 4 bytes
  (one size for the image), and may start at any byte. Big-endian images aren't handled.
- **How are the locations given?** Here they're a text file of offsets into the image.
- **May a rare move be refused, so that no page can be moved twice?** A move can change a page and
  keep its 4-byte checksum, and a second move would then go unnoticed. Here the first is refused. By
  chance that's one page in 2^32, or one move in 16,000 for 1 GiB of 4 KiB pages. To accept every
  move, the table would need at least 4 more bytes a page, in a new version of its format.
  The message suggests another address, but a page with equal pointers in just the wrong places is
  refused for nearly every address, and then only `--no-checksums` helps.
- **Should moving an image's pages to different addresses be refused?** Here it isn't noticed, even
  with checksums, and a pointer that crosses between two such pages gets a part of each address. To
  notice it, a move would have to read pages that it wasn't asked for, or record its address.
- **Should `--in-place` write into the file itself?** Here it replaces the file, so that a crash
  can't leave a page half moved. So other hard links keep the unmoved image, and a setuid bit is
  lost.

## Rules that must always hold
1. Every pointer that I list is adjusted exactly once, by the distance that the image moves.
2. No other byte of my image changes, and no byte of a page that I didn't ask for.
3. Moving pages one at a time, in any order, gives the same image as moving them together, even
   where a pointer crosses from one page into the next.
4. A pattern is used only where it saves bytes, counting the bytes that define it.
5. A damaged table or an impossible list of pointers is refused, and my files stay as they were.
6. Unless I pack with `--no-checksums`, a page that one move has changed is refused by the next.

## Other rules
- An offset that's listed twice is one pointer, and a page that's named twice is moved once.
- `--pages` may be repeated, and all of its lists count. Any other option keeps its last value.
- Pointers that overlap, or that don't fit inside the image, are refused.
- The list may have blank lines, and comments that begin with `#`.
- A listed pointer is adjusted whatever it holds, even zero, and the sum wraps at the pointer's size.
- With 4-byte pointers, `--base` and `--to` have to fit in 32 bits.
- A page size is a power of two from 8 to 65,536. The last page may be short.
- A table moves the image that it was made from. To move a moved image again, pack it again with
  its new `--base`.
- Even without checksums, a page is refused if the low bytes of a pointer that crosses out of it
  aren't the ones that it was packed with.
- If one chosen page is refused, no file is written. A pipe may already have had the pages before it.
- A run that's interrupted may leave a hidden, partly written file beside its output.
- `--extract` writes pages in ascending order, however they were named.
- `--out` may not be one of the command's input files, by any name, or as its standard input.
- A record is usually detected if it has 2 to 256 pointers and repeats at least twice in a row. It
  may be missed if the array is very short, or begins as the array before it goes on. A record with
  one pointer is a stride.
