# reloc

Describes where a memory image's pointers lie in a compact table, and uses that table to move the
image, or just some of its pages, to a new address, and from there to any other.

Each page gets a short program of runs, strides, bitmaps and record patterns, chosen by dynamic
programming. Pages with the same layout share a program, and any page can be moved without the
others. [FORMAT.md](FORMAT.md) describes the table.

## Using it

Build it with `stet release -o out/reloc`, and put out/ on your PATH. This example makes an image of
10,000 packed records, each with 41 bytes and three pointers, and moves it:

```sh
head -c 410000 /dev/zero > image
seq 0 41 409999 | awk '{ print $1 + 1; print $1 + 9; print $1 + 30 }' > pointers

reloc pack image pointers --base 0x400000 --out table
reloc show table --pages 1                  # what the table is made of
reloc list table | cmp - pointers           # the offsets again

reloc move image table --to 0x7f0000000000 --out moved
reloc move image table --to 0x7f0000000000 --pages 7 --extract --out page7

reloc move image table --to 0x7f0000000000 --pages 50-100 --in-place
reloc move image table --to 0x7f0000000000 --pages 0-49 --in-place
cmp image moved

reloc move image table --from 0x7f0000000000 --to 0x500000 --pages 0-9 --in-place
reloc check image table --at 0x500000 --at 0x7f0000000000   # 0x500000: 0-9
                                                            # 0x7f0000000000: 10-100
reloc move image table --from 0x7f0000000000 --to 0x500000 --finish --in-place
reloc move image table --from 0x500000 --to 0x400000 --in-place   # back to the base
```

- **The list** has one offset on each line, in decimal or with `0x`, in any order. Leading zeros
  are decimal, so `0010` is ten. It may have blank lines, and comments that begin with `#`. `-` reads
  it from standard input.
- **Pointers** are little-endian, and may start at any byte. `pack` takes `--pointer-size 4` (the
  default is 8) and `--page-size N` (4096), a power of two from 8 to 65,536. The last page may be
  short. With 4-byte pointers, every address has to fit in 32 bits, and an image of over 4 GiB can't
  be moved.
- **Moving** adds `--to` minus `--from` to each pointer. `--pages` moves only those pages, counted
  from 0, and copies the rest. With `--extract`, only those pages are read and written. The whole
  image has to fit at `--to`: below 2^32 with 4-byte pointers, or 2^64 with 8-byte ones. `--base`,
  `--from` and `--at` may be higher, so that you can bring such an image back.
- **`pack --keep-null`** makes a table whose moves leave a pointer alone if all of its bytes are
  zero. List the nulls too, since they cost nothing and keep the patterns whole. The table remembers
  the choice, and a page whose pointers are all null stands at every address. A move that would turn
  another pointer into a null is refused, since no later move could bring it back: an image that
  points at its own first byte can't go to address 0. Without the option, zero is adjusted too.
- **`--from`** says where the pages stand now, which is the table's base if you leave it out. A page
  *stands at* an address if it holds just what moving the packed image there would give it. Repeat
  `--from`, and each page is moved from whichever it stands at. The base then counts only if you
  name it. `--finish` also accepts pages that already stand at `--to`, and leaves them as they are.
- **`check`** prints a line for each address that has pages, trying each `--at` in order and then
  the base, and a last line, `unknown`, for pages that stand at none. It leaves out pages with no
  part of a pointer, takes `--pages`, and changes no file. A move doesn't look at pages that it
  wasn't asked for, so use `check` to see that all of them have arrived.
- **`--in-place`** replaces the image's file, so that a crash can't leave a page half moved. Other
  hard links to it keep the old image, and the setuid and setgid bits are lost. With `--in-place` or
  `--out`, a move fills in a sparse image, so the result takes its full size on disk.
- **A new `--out` file** of a move gives nobody access that the image doesn't, even while it's being
  written, and isn't executable. A file that exists keeps its mode. A run that's interrupted may
  leave a hidden, partly written file beside its output.
- **A new table has the usual mode,** even if its image is private. It holds a checksum of each page
  and a few bytes of the image: up to seven of each pointer that crosses a page boundary.
- **A page is never moved twice.** The table has a checksum for each page with pointers, and `move`
  refuses one that doesn't stand where you said, or whose checksum fits two of your addresses that
  give different results. It also refuses the rare move that a checksum couldn't tell from no move.
  A page with equal pointers in just the wrong places is refused for nearly every `--to`, and then
  only `--no-checksums` helps.
- **A page that's still as you packed it** is never reported at, or moved from, an address where it
  would hold other bytes, since a page that passes for the base is taken to be the packed one. A
  page that has been moved has only its checksum to go by. It passes for a wrong address about once
  in 2^32 tries, or nearly always if its pointers lie in just the wrong places, and a move from that
  address would spoil it.
- **`pack --no-checksums`** saves those 4 bytes a page, and leaves it to you to keep track. One
  `--from` is then trusted, and `check`, `--finish` and differing `--from` addresses are refused.
- **Exit codes** are 1 for a list, table, image or move that's refused, 2 for a wrong command line,
  such as a `--to` where the image doesn't fit, and 3 for a file that can't be read or written.
  `check` also exits 1, after its report, unless every page that it counts stands at the first
  address that it tries.

## Size and speed

These are for 1 GiB images with 8-byte pointers, on four cores, and with 4 KiB pages unless it says
otherwise. The time to move leaves out writing the result. A plain bitmap would take 16.8 MB, and
couldn't describe unaligned pointers.

| Image | Pointers | Table | Pack | Pack, 64 KiB pages | Move |
|-|-:|-:|-:|-:|-:|
| Long arrays of 50 record types | 43 million | 1.7 MB | 2 s | 3 s | 0.4 s |
| Arrays of 2 to 60 records, of 2,000 types | 45 million | 4.5 MB | 4 s | 5 s | 0.4 s |
| Nine words in ten, at random | 121 million | 18.2 MB | 18 s | 28 s | 0.7 s |
| Arrays of a header and 3 to 255 pointers | 133 million | 4.7 MB | 14 s | 17 s | 0.7 s |
| 48-byte records, less 1 pointer in 100 | 66 million | 4.0 MB | 6 s | 6 s | 0.5 s |

With 4-byte words, nine in ten take 42 s to pack, or 68 s with 64 KiB pages, and the arrays of
pointers take 24 s or 30 s. In a smaller image with 64 KiB pages, they take about as long as nine
in ten.

`pack` is still slow where each page has very many record types. 128 MiB of three-record arrays of
20,000 types takes 2.5 s, but 27 s with 64 KiB pages, which is ten times as long as nine in ten.

For these, `pack` takes 10 to 16 bytes of memory for each pointer. It also needs about 30 bytes for
each page, which is 4 GB for 1 GiB of 8-byte pages. `move` streams the image, but `--in-place` holds
about three times its size in memory. A move from an address other than the base takes about half as
long again, and each further address adds up to as much. `check` streams the image too, takes about
as long as a move, and keeps some 20 bytes for each range in its report. With a `--keep-null` table,
moves and checks take up to a third longer.

## What's proved, checked and tested

The rules about where a page stands take the table to have been packed from that image. They rest on
a 32-bit checksum, so it isn't proved that a moved page which passes for an address really stands
there. Most pass for a wrong one about once in 2^32 tries, but one can be built that nearly always
does.

**Proved of a move,** for any table that can be read and an image in memory
([src/mover_rules.stet](src/mover_rules.stet)). A move's *origins* are its `--from` addresses, or
the base if there's none, and with `--finish` its `--to` as well.
- A move with one origin adds `--to` minus that origin to each pointer whose pages are all chosen.
  With `--keep-null`, those that are null stay so instead, and none of the others becomes null.
- With `--keep-null`, no move changes a null, whichever pages it takes and wherever they stand. For
  a pointer that crosses a boundary, that's only proved if it was null when it was packed. If you
  set one to null later, a move of just one of its pages may change it.
- A page that stands at an origin, and isn't refused, ends up just as if the packed page had been
  moved straight to `--to`, wherever the other pages stand. If it stood there already, it's
  unchanged.
- A byte only changes if it's on a chosen page and is part of one of the table's pointers.
- Sharing the pages out among separate moves, in any order, gives the same image as moving them
  together. No page is refused because others were moved first.
- A page is only moved if it passes for an origin. If its checksum fits several, they all give the
  same result. To *pass*, it has to fit its checksum, and the low bytes that the table saved of a
  pointer that crosses out of it.
- With checksums, a page that's still as it was packed is only moved if it would hold the same bytes
  at one of the origins, and ends up as a move from the base would leave it.
- With checksums, running a move again on its own result is refused or changes nothing. Once a page
  has been moved from where it really stood, and differs from the packed one, a move without
  `--from` or `--finish` refuses it. These two hold because each move checks its result, and refuses
  a page that would break them.
- A page that stands at an origin is only refused if the table is damaged, or a checksum fits by
  accident. With `--keep-null`, it's also refused if a pointer would become null. That this last
  check stops no other move is only tested.
- No table, however damaged, can crash the code that decodes it and moves pages, put a pointer
  outside the image, or make two pointers of a page overlap. Two neighboring pages can't both be
  decoded unless they agree on how a pointer crosses between them.

**Proved of `check`**
- It picks for a page the first address that the page passes for, and a page always passes for an
  address that it stands at. But if the page passes for the base, as a packed one does, only an
  address where it would hold the same bytes counts. It picks none for a page with no part of a
  pointer.
- It only reads files.

**Proved of the inputs and files,** once the text has been read as numbers
- A list is refused just if a pointer is outside the image or overlaps another. Otherwise its
  offsets are put in order, each once, and none is lost or added.
- `move` chooses the pages that were named, in order, each once, or all of them if none was.
- `move` uses just the origins and the `--to` that it was given. A table without checksums refuses
  `--finish` and differing `--from` addresses.
- `move` moves no page unless the whole image fits at `--to`. That it accepts each address where the
  image does fit is only tested.
- `pack` saves nothing until the table has been read back, and `move` doesn't succeed if a page was
  refused. Files are only written by the library's two calls that replace a whole file, and by one
  function that makes a move's new file, whose own steps are only tested. A pipe or `/dev/stdout` is
  written as the move goes, so it may get some pages before one is refused.

**Checked on every run**
- `pack` reads its table back. It's proved that a table only passes if it has the given base and
  sizes, exactly the listed offsets, and low bytes that match the page ends that `pack` kept. It
  also has to keep nulls just if `--keep-null` was given, and then mark just the crossing pointers
  that are null, going by those low bytes and the zeros that `pack` counted at each page's start.
- Every command that reads a table checks its checksum and its index. `move` and `check` check the
  image's size, and each chosen page as above. `--pages` decodes only those pages and the one before
  each range, and a crossing pointer's saved low bytes are only compared when its first page is
  chosen.

**Only tested**
- Reading numbers, lists and options from text, and reading and writing the image in chunks. Whole
  images, ranges of pages and `--extract` are compared with plain addition, and so are random series
  of moves and checks.
- The pages and the order of addresses that `check` tries, its report and its exit code, and that a
  page of nulls stands at every address.
- `pack` makes a table for every valid list, keeps the right page ends and counts of zeros, and
  gives each page with pointers its checksum. The bytes of a table mean what FORMAT.md says.
- With `--keep-null`, the table for a million records, a third of whose pointers are null, is at
  most 1% larger than without it.
- On arrays of pointers and on records with holes, `pack` takes at most twice as long as on nine
  words in ten. [slow/speed.py](slow/speed.py) tries that at 1 GiB, and is only run by hand.
- Each page's program is as short as an exhaustive search finds, with the table's patterns and a
  unit that divides all of the page's gaps. Detecting the patterns is a heuristic.
- The table's file would be larger without any one of its patterns, even with the others used
  wherever they fit, and without all of them. A page's program would be larger without any one use
  of a pattern. A different set of patterns may still give a smaller table.
- The bytes that are saved are the table that was read back, or the pages that were moved, and never
  replace an input unless `--in-place` asks for that.
- A move's new file gives nobody access that the image doesn't.
- A refusal leaves the files as they were. A crash or a failing disk leaves the old file or the new
  one, and runs that move one image in place take turns.
