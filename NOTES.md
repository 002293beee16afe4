# Notes

There's no open question about the spec.

## Rules that must always hold
A page *stands at* an address if it holds just what moving the packed image there would give it.
A pointer is *null* if all of its bytes are zero. While a pointer's two pages stand at different
addresses its bytes mean nothing, and it's null just if it was in the packed image.

The proofs in src/ refer to these rules by number.

1. Every pointer that I list is adjusted exactly once, by the distance that the image moves, unless
   rule 9 keeps it.
2. No other byte of my image changes, and no byte of a page that I didn't ask for.
3. However pages reach an address, together or one at a time, by any moves in any order, they hold
   what one move of the packed image gives. That's so even where a pointer crosses between two
   pages, wherever each of them stands.
4. A pattern is used only where it saves bytes, counting the bytes that define it.
5. A damaged table or an impossible list of pointers is refused, and my files stay as they were.
6. With checksums, running any move again on its own result is refused or changes nothing. Without
   `--from` or `--finish`, a page that differs from the packed one because of moves is refused.
7. A move never guesses. If a page's checksum fits two of the addresses that it may be moved from,
   and they give different results, it's refused.
8. With checksums, a page that's still as I packed it is never reported at, or moved from, an
   address where it would hold other bytes. That goes for any page that passes for the base, even
   if another program did move it, and `--finish` doesn't take it to have arrived.
9. With `--keep-null`, no move changes a null pointer, and none makes another pointer null.
10. No command but `pack` writes a table, and none keeps a record of moves. `check` changes no file.
11. The tables that I already have still work, and give the same answers unless rule 8 or an image
    that doesn't fit calls for a refusal. `pack` keeps to their format.

## Other rules
These are the ones that neither SPEC.md nor README.md gives.

- `--pages`, `--from` and `--at` may be repeated, and all of their values count. Any other option
  keeps its last value.
- `--extract` writes pages in ascending order, however they were named.
- A pointer's new value wraps at the pointer's size.
- A `--to` where the image doesn't fit is refused whichever pages are chosen, even if it's the base.
- `show` prints a `nulls` line only for a `--keep-null` table.
- With `--keep-null`, a page stands at no address where one of its other pointers would be null. If
  that pointer crosses a boundary, this only goes for its second page. The first can be moved there
  alone, and back.
- A `--keep-null` table records whether each pointer that crosses a boundary is null. Even without
  checksums, a move of both its pages is refused if it has become null since, or is null no more.
- Even without checksums, a page doesn't stand at an address unless the low bytes of a pointer that
  crosses out of it are the packed ones, moved to that address.
- A `--no-checksums` table takes one `--from` however often it's given. What needs checksums is
  refused even if the table has no pointers.
- A checksum can't tell a move from no move if the page changes, and the checksum would then wrongly
  fit a `--from` address or the base. By chance that's one page in 2^32 for each of those addresses.
- `check` exits 0 if it counts no page. If it refuses the table or the image, it prints no report.
- A file that `move --out` makes has the image's read and write bits less the umask, or fewer where
  a group or an access list calls for that. So a read-only image gives a read-only copy.
- `--out` may not be one of the command's input files, by any name, or as its standard input.
- A record is usually detected if it has 2 to 256 pointers and repeats at least twice in a row. It
  may be missed if the array is very short, or begins as the array before it goes on. A record with
  one pointer is a stride.
