# reloc

`reloc` moves a memory image to a new address. An *image* is a file that holds a copy of some
memory. The pointers in it are only right at the address that it was built for, which is its *base*.
You give `reloc pack` the image and a *list* of the offsets where its pointers lie, and it writes a
compact *table*. With that table, `reloc move` adjusts the pointers for any other address.

## An example

Build the program with `stet release -o out/reloc`, and put out/ on your PATH. This image was built
for 0x1000, and has three 8-byte words. The first and the last are pointers, and only those change
when it's moved to 0x500000.

```console
$ python3 -c "import struct; open('image', 'wb').write(struct.pack('<3Q', 0x1010, 7, 0x1000))"
$ printf '0\n16\n' > list
$ reloc pack image list --base 0x1000 --out table
$ reloc move image table --to 0x500000 --out moved
$ od -An -tx8 -w24 image moved
 0000000000001010 0000000000000007 0000000000001000
 0000000000500010 0000000000000007 0000000000500000
```

The list has one offset on each line, in any order, and `-` reads it from standard input. It may
have blank lines, and comments that begin with `#`. A number is decimal unless it begins with `0x`.
Leading zeros are decimal too, so `0010` is ten.

`reloc list table` prints the offsets again, and `reloc show table` says what the table is made of.
[FORMAT.md](FORMAT.md) describes its runs, strides, bitmaps and record patterns.

## Moving some of the pages

A page has 4,096 bytes unless you give `pack` a `--page-size`. Any page can be moved without the
others, in any order, even if a pointer crosses its boundary. `--pages 0,4-7` moves only those
pages, counted from 0, and copies the rest. With `--extract`, only those pages are read and written.
Give `--in-place` instead of `--out` to replace the image's own file.

## Moving again

A page *stands at* an address if it holds just what moving the packed image there would give it.
`move` takes each page to stand at the base, unless `--from` says otherwise. If you repeat `--from`,
each page is moved from whichever address it stands at, and the base only counts if you name it.
`--finish` also accepts the pages that already stand at `--to`, and leaves them as they are.

The table has a checksum for each page that has part of a pointer. So a page that doesn't stand
where you said is refused, and no page is moved twice. `pack --no-checksums` saves those 4 bytes a
page, and leaves it to you to keep track. One `--from` is then trusted, and `check`, `--finish` and
differing `--from` addresses are refused.

A move only looks at the pages that it's asked for, so use `check` to see that all have arrived. It
tries each `--at` and then the base, and lists each page with pointers under the first address that
it stands at, or as `unknown`. Here the example is moved in two steps, and then moved back.

```console
$ reloc pack image list --base 0x1000 --page-size 8 --out table
$ reloc move image table --to 0x500000 --pages 2 --in-place
$ reloc check image table --at 0x500000
0x500000: 2
0x1000: 0
$ reloc move image table --to 0x500000 --finish --in-place
$ reloc move image table --from 0x500000 --to 0x1000 --in-place
$ reloc check image table
0x1000: 0,2
```

## Null pointers

A move adjusts every listed pointer, even one that holds zero, unless you pack with `--keep-null`.
Then it leaves a pointer alone if all of its bytes are zero, and a page that has only such nulls
stands at every address. List the nulls too, since they cost nothing and keep the patterns whole.
A move that would make a new null is refused, so an image that points at its own first byte can't
go to address 0.

## Limits

**Pointers and addresses**
- Pointers are little-endian, and may start at any byte. They all have 8 bytes, or 4 with
  `--pointer-size 4`. They can't overlap, and have to lie inside the image.
- A page size is a power of two from 8 to 65,536. The last page may be short.
- The whole image has to fit at `--to`, below 2^32 with 4-byte pointers and below 2^64 with 8-byte
  ones. So an image of over 4 GiB with 4-byte pointers can't be moved. `--base`, `--from` and `--at`
  only have to fit in a pointer.
- Pack again if you edit the image. The checksums refuse an edited page, but moving just one page of
  an edited pointer that crosses a boundary may miss a carry or change a null.

**Checksums**
- A page *passes for* an address if all that the table recorded of it agrees with its standing
  there. One that passes for the base is taken to be as you packed it.
- A page that has been moved passes for a wrong address about once in 2^32 tries, or nearly always
  if its pointers lie in just the wrong places. A move from that address would spoil it.
- A move is refused if a page's checksum fits two of your addresses that give different results, or
  couldn't tell the move from no move. That's rare, but a page with equal pointers in just the wrong
  places is refused for nearly every `--to`, and then only `--no-checksums` helps.

**Files**
- If one page is refused, no file changes. But a pipe or `/dev/stdout` is written as the move goes,
  so it may already have had some pages.
- A crash leaves the old file or the new one, and perhaps a hidden, partly written file beside it.
- After `--in-place`, other hard links keep the old image, and the setuid and setgid bits are lost.
- A move fills in a sparse image, so the result takes its full size on disk.
- A new `--out` file of a move gives nobody access that the image doesn't, even while it's being
  written, and isn't executable. A file that exists keeps its mode.
- A new table has the usual mode, even if its image is private. It holds page checksums and a few
  bytes of the image, which are up to seven of each pointer that crosses a boundary.

**Exit codes**
- The code is 1 if a list, a table, an image or a move is refused. `check` also exits 1, after its
  report, unless every page that it counts stands at the first address that it tries.
- It's 2 for a wrong command line, such as a `--to` where the image doesn't fit, and 3 for a file
  that can't be read or written.

## Size and speed

These figures are for 1 GiB images with 8-byte pointers and 4 KiB pages, on four cores. The time to
move leaves out writing the result. A plain bitmap would take 16.8 MB.

| Image | Pointers | Table | Pack | Pack, 64 KiB pages | Move |
|-|-:|-:|-:|-:|-:|
| Long arrays of 50 record types | 43 million | 1.7 MB | 2 s | 3 s | 0.4 s |
| Arrays of 2 to 60 records, of 2,000 types | 45 million | 4.5 MB | 4 s | 5 s | 0.4 s |
| Nine words in ten, at random | 121 million | 18.2 MB | 18 s | 28 s | 0.7 s |
| Arrays of a header and 3 to 255 pointers | 133 million | 4.7 MB | 14 s | 17 s | 0.7 s |
| 48-byte records, less 1 pointer in 100 | 66 million | 4.0 MB | 6 s | 6 s | 0.5 s |

Packing takes up to 2.5 times as long with 4-byte words. It's slow where each page has very many
record types: 128 MiB with 20,000 types takes 27 s with 64 KiB pages. Each `--from` or `--at` adds
about half to the time of a move or a check, and `--keep-null` adds up to a third.

`pack` needs 10 to 16 bytes of memory for each pointer, and about 30 for each page, which is 4 GB
for 1 GiB of 8-byte pages. `move` and `check` stream the image, but `--in-place` holds about three
times its size in memory.

## What's proved, and what's only tested

The proofs take the table to have been packed from that image. A checksum can fit by accident, so it
isn't proved that a moved page really stands at an address that it passes for.

**These are proved of a move** of an image in memory ([src/mover_rules.stet](src/mover_rules.stet)).
- A move from one address adds the distance to each pointer whose pages are all chosen. With
  `--keep-null`, it leaves the nulls instead, and makes no new one.
- No move changes a byte outside the pointers of the chosen pages. Nor does it change a null that's
  kept, though one that crosses a boundary has to have been null when it was packed.
- Moving pages separately, in any order, gives the same image as moving them together. A page that's
  moved from where it stands ends up as one move of the packed page would leave it.
- A page is only moved from an address that it passes for, and not if its checksum fits another of
  yours that gives a different result. With checksums, a page that's as you packed it is only moved
  from an address where it would hold the same bytes.
- A page that stands where you said is only refused if the table is damaged, a checksum fits by
  accident, or a pointer would become null. That this last check stops no other move is only tested.
- No damaged table can crash the code that decodes it and moves pages, put a pointer outside the
  image, or make two pointers of a page overlap.

**These are proved of the commands,** once their text has been read as numbers.
- A list is refused just if a pointer is outside the image or overlaps another. Otherwise no offset
  is lost or added, and one that's listed twice counts once.
- `move` takes just the pages and addresses that it was given, and each page once. It moves nothing
  unless the image fits at `--to`, and doesn't succeed if a page was refused.
- `check` only reads files. It picks the first address that a page passes for, but for one that
  passes for the base, only an address where it would hold the same bytes counts.

**These are checked on every run.**
- `pack` reads its table back before it saves it. It's proved that this only passes a table with
  exactly the listed offsets, the given settings of base, sizes and nulls, and crossing pointers
  that agree with the bytes that `pack` kept from each page's edges.
- With checksums, a move checks each page that it changes. It's proved from this that running the
  move again is refused or changes nothing, and that once a move from the base has changed a page,
  another one refuses it.

**These are only tested.**
- Text and the image are read rightly, and the right bytes are saved. A refusal or a crash spoils no
  file, new files get the modes above, and runs that move one image in place take turns.
- `move` accepts each address where the image fits. `check` tries the right pages and addresses, and
  gives the right report and exit code.
- `pack` makes a table for every valid list, with the right edges and checksums, and its bytes mean
  what FORMAT.md says. A table that fails its own checksum is refused.
- Each page's program is as short as an exhaustive search finds with the table's patterns, and a
  pattern is only used where it saves bytes. Finding them is a heuristic, so others may do better.
- Pointer arrays, and records with holes, take at most twice as long to pack as nine words in ten
  with the same sizes. [slow/speed.py](slow/speed.py) tries that at 1 GiB, and is run by hand.
