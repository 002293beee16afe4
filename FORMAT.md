# The table's format

Numbers are little-endian. A *varint* is an unsigned LEB128 number.

| Size | Field |
|-|-|
| 4 | `RELO` |
| 1 | the format's version, 1 |
| 1 | the pointer size, 4 or 8 |
| 1 | the page size's logarithm, from 3 to 16 |
| 1 | the size of an entry point, from 1 to 8 |
| 1 | flags: 1 if there are page checksums, plus 2 if nulls are kept. Any other bit is damage |
| varint | the image's size |
| varint | the address that the image was built for |
| 2 | the number of patterns |
| for each pattern | a byte with its number of steps less one, and then each step's gap, as a varint |
| varint | the number of pages that have any part of a pointer |
| 16 for each 64 pages | a 64-bit word with a bit set for each such page, and then one that counts those in earlier groups |
| an entry point for each such page | where the page's program begins, counted from the first program |
| 4 for each such page, or nothing | the CRC-32C of the page's bytes before any move |
| the rest | the programs. Pages that have the same layout share one |
| 4 | the CRC-32C of all the bytes above |

A page's entry is found in constant time: its number is its group's count, plus the bits that are
set below the page's own. A table is damaged unless the counts agree with the bits, and no bit is
set past the last page.

## A program

A program places the pointers that start in one page, in order. A *gap* is the distance from the end
of one pointer to the start of the next. The first is counted from the start of the page, or from
the end of a pointer that crosses into it.

| Size | Field |
|-|-|
| varint | `size << 3 \| crossing << 2 \| unit`. The program's gaps are multiples of `1 << unit` bytes, and are written divided by that |
| 1 + n, if `crossing` | n, and then the n original low bytes of the pointer that crosses into this page. For a null that's kept, just the byte 128 + n |
| `size` | the operations |

An operation begins with the varint `gap << 1 | more`, which places one pointer. If `more` is set,
the varint `(count - 1) << 2 | kind` follows:

| Kind | Then | It goes on to place |
|-|-|-|
| 0, a run | nothing | `count` pointers with no gaps |
| 1, a stride | a gap, as a varint | `count` pointers with that gap before each |
| 2, a bitmap | `count` bytes, of which the last isn't 0 | a pointer for each bit that's set. Bit 0 is the pointer-sized slot just after the first pointer |
| 3, a pattern | a step's number, in 2 bytes | `count` pointers, with the gaps of that step and the ones after it |

A pattern is a cycle of 2 to 256 gaps in bytes, with a step for each pointer in a record. After its
last step comes its first. The steps of all the patterns are numbered in one series from 0, and
there are at most 65,536. A gap of 65,535 stands for any larger one too, since no page can use it.

## A pointer that crosses a boundary

Its first page adds the distance to the low bytes, and drops the carry. Its second page puts the
saved low bytes under its own high bytes, adds the distance, and writes back only the high bytes. So
neither page reads the other, and their order doesn't matter. If the second page has been moved
before, the saved low bytes are first moved to where it stands.

A table is damaged unless the two agree: a page saves as many low bytes as the page before has of
that pointer, and none if no pointer crosses.

## Nulls

A table that keeps nulls doesn't list them. A move sees that a pointer's bytes are zero, and so it
may never make another pointer's zero. A build from before `--keep-null` calls such a table damaged.

Neither page of a crossing pointer has all of its bytes, so the second page's program marks one that
was null when it was packed, and both pages go by that mark. A table that doesn't keep nulls is
damaged if it has a mark.
