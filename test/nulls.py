#!/usr/bin/env python3
# Runs the built program, $PROGRAM, on a million records in which a random third of the pointers are
# null, and compares what it writes with plain addition.
import os
import random
import subprocess

RECORDS = 1_000_000
BASE, ADDRESS, ELSEWHERE = 0x40_0000, 0x7F00_0000_0000, 0x1234_5678_9ABC


def run(*arguments):
    return subprocess.run([os.environ["PROGRAM"], *arguments], check=True, stdout=subprocess.PIPE).stdout


def check_records(record_size, fields):
    """Moves an array of records about, and returns its table's size without and with --keep-null."""
    rng = random.Random(1)
    image = bytearray(rng.randbytes(RECORDS * record_size))
    expected = bytearray(image)
    offsets = [start + field for start in range(0, len(image), record_size) for field in fields]
    for offset in offsets:
        is_null = rng.random() < 1 / 3
        target = rng.getrandbits(25)
        for contents, address in [(image, BASE), (expected, ADDRESS)]:
            contents[offset : offset + 8] = (0 if is_null else address + target).to_bytes(8, "little")

    listing = "".join(f"{offset}\n" for offset in offsets).encode()
    for name, contents in [("image", image), ("pointers", listing)]:
        with open(name, "wb") as file:
            file.write(contents)

    pack = ["pack", "image", "pointers", "--base", hex(BASE)]
    run(*pack, "--out", "plain")
    run(*pack, "--keep-null", "--out", "table")
    assert run("list", "table") == listing

    move = ["move", "image", "table"]
    assert run(*move, "--to", hex(ADDRESS), "--out", "/dev/stdout") == expected

    # Every other page goes by way of another address.
    even_pages = ",".join(map(str, range(0, len(image) // 4096, 2)))
    run(*move, "--to", hex(ELSEWHERE), "--pages", even_pages, "--in-place")
    run(*move, "--from", hex(BASE), "--from", hex(ELSEWHERE), "--to", hex(ADDRESS), "--in-place")
    run("check", "image", "table", "--at", hex(ADDRESS))
    assert run(*move, "--from", hex(ADDRESS), "--to", hex(BASE), "--out", "/dev/stdout") == image
    return os.path.getsize("plain"), os.path.getsize("table")


_, size = check_records(48, [0, 8, 32])
assert size <= 61_592 * 1.01, size

# These records are packed, so about half of the pages end in the middle of a pointer.
plain_size, size = check_records(41, [1, 9, 30])
assert size <= plain_size * 1.01, (plain_size, size)
