# reloc

Describes where a memory image's pointers lie in a compact table, and uses that table to move the
image, or just some of its pages, to a new address.

Each page gets a short program of runs, strides, bitmaps and record patterns, chosen by dynamic
programming. Pages with the same layout share a program, and any page can be moved without the
others. [FORMAT.md](FORMAT.md) describes the table.

## Using it

Build it with `stet release -o out/reloc`, and put out/ on your PATH. This example makes an image of
10,000 packed records, each with 41 bytes and three pointers, and moves it:

```sh
head -c 410000 /dev/zero > image
seq 0 41 409999 | awk '{ print $1 + 1; print $1 + 9; print $1 + 30 }' > pointers

reloc pack image pointers --base 0x400000 --out table
reloc show table --pages 1                  # what the table is made of
reloc list table | cmp - pointers           # the offsets again

reloc move image table --to 0x7f0000000000 --out moved
reloc move image table --to 0x7f0000000000 --pages 7 --extract --out page7

reloc move image table --to 0x7f0000000000 --pages 50-100 --in-place
reloc move image table --to 0x7f0000000000 --pages 0-49 --in-place
cmp image moved
```

- **The list** has one offset on each line, in decimal or with `0x`, in any order. `-` reads it from
  standard input.
- **Pointers** are little-endian, and may start at any byte. `pack` takes `--pointer-size 4` (the
  default is 8) and `--page-size N` (4096).
- **Moving** adds `--to` minus `--base` to each pointer. `--pages` moves only those pages, counted
  from 0, and copies the rest. With `--extract`, only those pages are read and written.
- **A page is never moved twice.** The table has a checksum for each page with pointers, and `move`
  refuses one that has changed. `pack --no-checksums` saves those 4 bytes a page, and leaves it to
  you to keep track.
- **Exit codes** are 1 for a list, table or image that's refused, 2 for a wrong command line, and 3
  for a file that can't be read or written.

## Size and speed

These are for 1 GiB images with 4 KiB pages, on four cores. The time to move leaves out writing the
result. A plain bitmap would take 16.8 MB, and couldn't describe unaligned pointers.

| Image | Pointers | Table | Pack | Move |
|-|-:|-:|-:|-:|
| Long arrays of 50 record types | 46 million | 2.0 MB | 2 s | 0.3 s |
| Short arrays of 2,000 record types | 46 million | 6.1 MB | 6 s | 0.3 s |
| Nine words in ten, at random | 121 million | 19.4 MB | 11 s | 0.4 s |

`pack` takes 10 to 16 bytes of memory for each pointer, and is up to four times slower with 64 KiB
pages. `move` streams the image, but `--in-place` holds about three times its size in memory.

## What's proved, checked and tested

**Proved**
- Given a page's decoded layout, moving it adds the distance to each of its pointers exactly once,
  and changes no other byte of it.
- Each side of a pointer that crosses a boundary gets its own bytes of the whole sum, whatever is on
  the other page now, as long as the low bytes in the table are the original ones. That `pack` saves
  the right ones is only tested.
- No table, however damaged, can crash the code that decodes it and moves pages, put a pointer
  outside the image, or make two pointers of a page overlap.

**Checked on every run.** `pack` reads its table back, and stops unless that has exactly the listed
offsets. `move` checks the table's checksum, the image's size and each moved page's checksum.

**Only tested**
- Whole images, and pages moved in any order, match plain addition. That covers reading the list,
  choosing the pages and working out the distance.
- Each page's program is as cheap as an exhaustive search finds, given the patterns that were
  detected, with a fee of one byte for each use of a pattern. Detecting them is a heuristic.
- The table would be larger without any one of its patterns, and without all of them.
- A crash or a failing disk leaves the old file or the new one, and runs that move one image in place
  take turns.
