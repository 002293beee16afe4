# Reviews

## 2027-01-09, at 23ae93d

### Bugs, worst first

**1. `pack` takes one to two minutes on an array of one record type, if its list has a few holes.**
The input is the ticket's records, 22 million of them (1 GB), with one pointer in a hundred left
out. A user gets such a list by filtering out nulls, or from a union that's usually a pointer.

```sh
truncate -s 1056000000 image
python3 -c "
import random; r = random.Random(1)
for i in range(22000000):
  for field in (0, 8, 32):
    if r.random() >= 0.01: print(48 * i + field)" > list
time reloc pack image list --out table
time reloc pack image list --out table --page-size 65536
```

It should take seconds. README.md gives 1 to 15 s for 1 GiB, and warns only of pages with very many
record types. The table was right, but on four cores it took:

| Left out | 4 KiB pages | 64 KiB pages |
|-|-:|-:|
| none | 3 s | 2 s |
| 1% | **60 s** | **131 s** |
| a third | 7 s | 13 s |

For a quicker case, take a million records (48 MB), leave out 0.005 and use 64 KiB pages. That takes
19 s, against 0.1 s for the full list.

**2. One layout of pointers passes for wrong addresses nearly every time, and not once in 2^32.**
I built this page from the checksum's polynomial, and know of no ordinary record array that does it.

```sh
printf '%s\n' 0 32 40 48 56 72 80 96 104 112 144 152 168 176 184 192 208 256 > list
python3 -c "
b = bytearray(264)
for at in map(int, open('list')): b[at:at + 8] = (0x1000 + at).to_bytes(8, 'little')
open('image', 'wb').write(b)"
reloc pack image list --base 0x1000 --out table
reloc check image table --at 0x400000
```

The image hasn't moved, so `check` should print `0x1000: 0` and exit 1. It printed `0x400000: 0` and
exited 0, and did the same for 0x5000, 0x12345000 and 0x7f0000000000. The owner accepted a chance of
one in 2^32, which is all that README.md and the help told of. NOTES.md knows of such pages, but
says only that their moves are refused, and only where the pointers are equal.

`move` can be fooled too. Take that list and a 65,536-byte image, with 0x1c000 in the first pointer
and 0x14000 in the others, and pack it with `--base 0x10000`. Then
`move --from 0x14000 --to 0x10000` should refuse the unmoved image. It changed all 18 pointers and
exited 0, and `check` then said that the spoiled image stands at the base.

### For the owner to decide

These are gaps that README.md or NOTES.md names, and I saw each. The first three use a 16-byte image
with one pointer at 6, packed with `--keep-null --pointer-size 4 --page-size 8 --base 0x1000`.

- **An image that points at its own first byte can't go to address 0.** If the pointer holds 0x1000,
  `move --to 0` exits 1, though the ticket says to adjust the others as today. This is the open
  question in NOTES.md. With `--pages 0` the same move exits 0 and leaves all four bytes zero, so a
  move that goes a page at a time is only stopped part of the way. That page can be moved back.
- **A move of one page can change a null that was stored after `pack`,** against the ticket's first
  rule. Pack with 0x10000 in the pointer, set it to zero, and run `move --to 0x2001 --pages 0`. It
  exits 0 with 0x1001 there, even with checksums. With `--no-checksums`, the second page does it
  too: pack 0x1234, set it to zero, and `move --to 0x7f001000 --pages 1` leaves 0x7f000000.
- **A move of one page can miss a carry,** if a crossing pointer's low bytes were edited after
  `pack`. Pack 0x1234 with `--no-checksums`, change it to 0xf234, and run
  `move --to 0x2000 --pages 1`. It exits 0 and leaves the high bytes at 0, where 0x10234 needs 1.
  Only a move of page 0 refuses it.
- **`--in-place` fills in a sparse image.** A 5 GiB one with four pointers then took 5 GiB of disk.
  README.md says that the file is replaced, but names only hard links and setuid as what's lost.

### Tried, with nothing wrong
- 85,000 moves of 8,600 small random images, against a model written for this review, with `check`
  after each that had checksums. They had both pointer sizes, crossing pointers and nulls, addresses
  that wrap, and every option. Bytes, refusals and reports all agreed.
- 500 images without `--keep-null`, against the build from before it: the same tables and answers.
- The ticket's million records: 61,592 bytes with the option or without, and the right move. With
  unaligned 41-byte records, the option didn't make the table larger either.
- 2,000 damaged tables with their checksum mended, through every command that reads one: no panic.
- Links, pipes, odd file names, an input as the output, a full device, and the program piped into
  itself. Files cut short, changed or replaced while in use. Sixteen moves in place at once, and
  moves that were killed. An empty image, and one of 5 GiB with a pointer across 4 GiB.
- Lists with CR LF, a byte-order mark, a 100 MB comment or UTF-16, which is refused. Leading zeros
  are decimal, so hexadecimal without `0x` is misread if it has no letters. A lone CR doesn't end a
  comment.

## 2027-01-09, second review, at c5afb2e

The code hasn't changed since the review above, so its two bugs are still open. I didn't repeat them.

### Bugs, worst first

**1. `pack` takes over eight minutes on 1 GiB of plain pointer arrays, with 64 KiB pages.**
Each array has a one-word header and 3 to 255 pointers, like a heap of tuples or vtables. No pointer
is left out of the list, and there are no arrays of records.

```sh
truncate -s 1G image
python3 -c "
import random; r = random.Random(1); at = 0
while at < 2**30 - 65536:
  n = r.randrange(3, 256)
  print(*range(at + 8, at + 8 + 8 * n, 8), sep='\n')
  at += 8 + 8 * n" > list
time reloc pack image list --out table
time reloc pack image list --out table --page-size 65536
```

It should take seconds, since each array is just one run. README.md gives 1 to 15 s for 1 GiB, and
up to three times that with 64 KiB pages. The tables were right. These times are for a release build
on four cores. The last row is README.md's slowest, which ran at half its stated speed here.

| 1 GiB image | Pointers | 4 KiB pages | 64 KiB pages |
|-|-:|-:|-:|
| These arrays, run twice | 133 million | **68 s, 70 s** | **504 s, 508 s** |
| Nine words in ten, at random | 121 million | 32 s | 66 s |

A small trial gives no warning: the first 32 MiB take under 2 s with either page size. With 4-byte
pointers and headers, 256 MiB hadn't finished after 100 s with either. For a quicker case, use 32 MiB
and `randrange(3, 121)`, which takes 16 s with 64 KiB pages. This looks like the first bug above, but
it's a different input and four times as slow, so time a cure for that one on this too.

### For the owner to decide

README.md or NOTES.md names each of the first three, and I saw all four.

- **A 4-byte image can be moved to where it doesn't fit.** Take 8,192 bytes with 0x2ff0 in a pointer
  at 0, packed with `--pointer-size 4 --base 0x1000`. `move --to 0xfffff000` exits 0 and leaves 0xff0
  there, and `check` passes it. The sum wraps as NOTES.md says, but the image now ends past 4 GiB.
- **A refused move can leave a short file through `/dev/stdout`.** Take 1 MiB with a pointer on each
  page, and move page 255 in place. A whole move with `--out /dev/stdout > moved` then exits 1, and
  leaves 786,432 bytes in `moved`. Only a reader that looks at the exit code or the size can tell.
- **Without checksums, the same move in place succeeds twice,** and adds the distance twice.
- **Permissions.** `--in-place` drops a setgid bit too (2750 became 750), though README.md and the
  help name only setuid. A new `--out` file takes no mode from the image, so a private image (600)
  gave a copy that anyone could read (644).

### Tried, with nothing wrong
- 1,900 images of 0.25 to 1.4 MB, with pages of 256 bytes to 64 KiB, and gaps, runs and records at
  the format's limits. A decoder written from FORMAT.md alone read the right offsets from each table.
  Four moves of ranges of each, by `--out`, `--extract` and `--in-place`, agreed with plain addition,
  and so did `check` after each.
- For 980 of those tables, my own exhaustive search without patterns. Each page that used a pattern
  was shorter than it found, the others were just as short, and the patterns together paid for their
  definitions.
- 1,500 long arrays of records with up to 256 pointers, nested ones too: each got a table as small
  as a pattern would give. A dictionary filled to all 65,536 steps gave the right offsets, and the
  same bytes on one core or from a reversed list.
- 21 shapes of 32 MiB, such as unions, hash tables, B-trees and slabs, each with three page sizes.
  All were listed back rightly. Short pointer arrays, as in the bug, were the slowest.
- 900 tables from three older builds (81d259e, 926450b and 3043746): `list`, `show` and `move` gave
  what those builds give.
- A list cut short or rewritten during `pack`, a limit on file sizes, closed streams, `/dev/fd` names,
  a dangling link and a 255-byte name. Options before operands or after `--`, 2,000 `--from` or
  `--at` addresses, 60,000 `--pages` options, 27 odd ways to write a number, and README.md's example.
