# Notes

## Open questions about the spec
- **Should a private image's table be private too?** Here only a moved copy takes its access from
  the image, and `pack` gives a new table the usual mode. But a table holds a checksum of each page,
  and up to seven bytes of each pointer that crosses a boundary.

## Rules that must always hold
A page *stands at* an address if it holds just what moving the packed image there would give it.
A pointer is *null* if all of its bytes are zero. While a pointer's two pages stand at different
addresses its bytes mean nothing, and it's null just if it was in the packed image.

1. Every pointer that I list is adjusted exactly once, by the distance that the image moves, unless
   rule 10 keeps it.
2. No other byte of my image changes, and no byte of a page that I didn't ask for.
3. Moving pages one at a time, in any order, gives the same image as moving them together, even
   where a pointer crosses from one page into the next.
4. A pattern is used only where it saves bytes, counting the bytes that define it.
5. A damaged table or an impossible list of pointers is refused, and my files stay as they were.
6. However pages reach an address, by any moves in any order, they hold what one move of the packed
   image gives, even where a pointer crosses between pages that stand at different addresses.
7. With checksums, running any move again on its own result is refused or changes nothing. Without
   `--from` or `--finish`, a page that differs from the packed one because of moves is refused.
8. A move never guesses. If a page's checksum fits two of the addresses that it may be moved from,
   and they give different results, it's refused.
9. No command but `pack` writes a table, and none keeps a record of moves. `check` changes no file.
10. With `--keep-null`, no move changes a null pointer, and none makes another pointer null.
11. The tables that I already have give the same answers as before, except where rule 12 or an image
    that doesn't fit calls for a refusal. `pack` may write other bytes, but only in the same format.
12. With checksums, a page that's still as I packed it is never reported at, or moved from, an
    address where it would hold other bytes.

## Other rules
- Pointers are little-endian, and all of an image's have one size. The list is text.
- An offset that's listed twice is one pointer, and a page that's named twice is moved once.
- `--pages`, `--from` and `--at` may be repeated, and all of their values count. Any other option
  keeps its last value.
- Pointers that overlap, or that don't fit inside the image, are refused.
- The list may have blank lines, and comments that begin with `#`.
- Without `--keep-null`, a listed pointer is adjusted whatever it holds, even zero. With it or
  without, the sum wraps at the pointer's size.
- The table remembers `--keep-null`, and only then does `show` print a `nulls` line. Null pointers
  are still listed, counted and checked for overlaps, and don't break up runs, strides or patterns.
- A page whose pointers are all kept null stands at every address. A page stands at no address where
  one of its other pointers would be null.
- If a pointer that would become null crosses a boundary, only its second page is refused. The first
  can be moved there alone, and back.
- A `--keep-null` table records whether each pointer that crosses a boundary is null. Even without
  checksums, a move of its pages is refused if it has become null since, or has stopped being so.
  Moving just one of the two pages may not notice.
- With 4-byte pointers, `--base`, `--to`, `--from` and `--at` have to fit in 32 bits.
- A `--to` is refused if the image's last byte would be at 2^32 or above, or at 2^64 with 8-byte
  pointers, whichever pages are chosen, and even if it's the base. So an image of over 4 GiB with
  4-byte pointers can't be moved at all. `--base`, `--from` and `--at` may be that high.
- A page size is a power of two from 8 to 65,536. The last page may be short.
- A move takes each chosen page from whichever `--from` it stands at, or from the base if there's no
  `--from`. `--finish` also accepts a page that stands at `--to`, and leaves it as it is. With
  `--from`, the base is only tried if it's named.
- With checksums, a page that passes for the base never counts as standing at an address where it
  would hold other bytes. `check` passes over that address, and a move from it or a `--finish` to it
  is refused, even if another program did move the page there.
- A page that has been moved passes for an address that it doesn't stand at about once in 2^32
  tries, and for a few layouts nearly always. The owner accepts that so long as users are told.
- A move doesn't look at other pages to see where they stand, so an image's pages may be moved to
  different addresses. `check` shows that, and a repeated `--from` brings them together.
- A move that a checksum couldn't tell from no move is refused: one that changes a page, after which
  the checksum would wrongly fit a `--from` address or the base. By chance that's one page in 2^32
  for each of those addresses. A page with equal pointers in just the wrong places is refused for
  nearly every `--to`, and then only `--no-checksums` helps.
- `check` counts each chosen page that has part of a pointer under the first address that it stands
  at, trying each `--at` and then the base. It exits 0 if all of them stand at the first one tried,
  or if there are none. If it refuses the table or the image, it prints no report.
- Without checksums, one `--from` is taken on trust, however often it's given. `check`, `--finish`
  and differing `--from` addresses are refused, even if the table has no pointers.
- Even without checksums, a page doesn't stand at an address unless the low bytes of a pointer that
  crosses out of it are the packed ones, moved to that address.
- `--in-place` replaces the file, so other hard links keep the old image, and the setuid and setgid
  bits are lost. Any move fills in the holes of a sparse image.
- A file that `move --out` makes gives nobody access that the image doesn't, even while it's being
  written. It has the image's read and write bits less the umask, or fewer where a group or an
  access list calls for that. So a read-only image gives a read-only copy. A file that exists keeps
  its mode.
- If one chosen page is refused, no file is written. A pipe may already have had the pages before
  it.
- A run that's interrupted may leave a hidden, partly written file beside its output.
- `--extract` writes pages in ascending order, however they were named.
- `--out` may not be one of the command's input files, by any name, or as its standard input.
- On pointer arrays, and on records whose list has a few holes, `pack` takes at most twice as long
  as on nine words in ten at random, with the same sizes of image, page and pointer.
- A record is usually detected if it has 2 to 256 pointers and repeats at least twice in a row. It
  may be missed if the array is very short, or begins as the array before it goes on. A record with
  one pointer is a stride.
