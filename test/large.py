#!/usr/bin/env python3
# Runs the built program, $PROGRAM, on a 64 MiB image with some three million pointers, and compares
# what it writes with plain addition.
import os
import random
import subprocess

SIZE = 64 * 2**20 + 123
PAGE = 4096
BASE, ADDRESS = 0x7F00_0000_0000, 0x1234_5678_9ABC


def run(*arguments):
    return subprocess.run([os.environ["PROGRAM"], *arguments], check=True, stdout=subprocess.PIPE).stdout


def read(name):
    with open(name, "rb") as file:
        return file.read()


def record_arrays(rng):
    """Returns offsets for arrays of 30 record types, a third of them packed, with noise between."""
    types = [[rng.randrange(5) * (8 if n % 3 else 3) for _ in range(rng.randrange(1, 9))] for n in range(30)]
    offsets, end = [], 0
    while end < SIZE:
        noise = [rng.randrange(4) * 8 for _ in range(rng.randrange(100))]
        for gap in rng.choice(types) * rng.randrange(3000) + noise:
            offsets.append(end + gap)
            end += gap + 8
    return [offset for offset in offsets if offset + 8 <= SIZE]


rng = random.Random(1)
image = rng.randbytes(SIZE)
offsets = record_arrays(rng)
assert any(offset % PAGE > PAGE - 8 for offset in offsets), "no pointer crosses a boundary"
listing = "".join(f"{offset}\n" for offset in offsets).encode()
for name, contents in [("image", image), ("pointers", listing)]:
    with open(name, "wb") as file:
        file.write(contents)

expected = bytearray(image)
for offset in offsets:
    pointer = int.from_bytes(image[offset : offset + 8], "little")
    expected[offset : offset + 8] = ((pointer + ADDRESS - BASE) % 2**64).to_bytes(8, "little")

run("pack", "image", "pointers", "--base", hex(BASE), "--out", "table")
assert run("list", "table") == listing
assert len(read("table")) < SIZE // 64 // 4, "the table should be under a quarter of a plain bitmap"

move = ["move", "image", "table", "--to", hex(ADDRESS)]
run(*move, "--out", "moved")
assert read("moved") == expected
assert run(*move, "--pages", "16383-16384", "--extract", "--out", "/dev/stdout") == expected[16383 * PAGE :]

# Three runs at once move the image in place, each with a random third of the pages.
pages = list(range(SIZE // PAGE + 1))
rng.shuffle(pages)
runs = [
    subprocess.Popen([os.environ["PROGRAM"], *move, "--in-place", "--pages", ",".join(map(str, pages[n::3]))])
    for n in range(3)
]
assert [process.wait() for process in runs] == [0, 0, 0]
assert read("image") == expected

# The same table takes half of the pages on to another address, and then all of them back.
ELSEWHERE = 0xFEDC_BA98_7654_3210
table = read("table")
in_place = ["move", "image", "table", "--in-place", "--from", hex(ADDRESS)]
run(*in_place, "--to", hex(ELSEWHERE), "--pages", ",".join(map(str, pages[::2])))

check = [os.environ["PROGRAM"], "check", "image", "table", "--at", hex(ELSEWHERE), "--at", hex(ADDRESS)]
report = subprocess.run(check, stdout=subprocess.PIPE, text=True)
groups = dict(line.split(": ") for line in report.stdout.splitlines())
assert report.returncode == 1 and list(groups) == [hex(ELSEWHERE), hex(ADDRESS)]

# The report names the pages that are left, in the form that --pages takes.
run("move", "image", "table", "--from", hex(ADDRESS), "--to", hex(ELSEWHERE), "--pages", groups[hex(ADDRESS)], "-o", "rest")
run(*in_place, "--to", hex(ELSEWHERE), "--finish")
assert read("image") == read("rest")
assert subprocess.run(check, stdout=subprocess.DEVNULL).returncode == 0

run(*in_place, "--from", hex(ELSEWHERE), "--to", hex(BASE))
assert read("image") == image
assert read("table") == table
