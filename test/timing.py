# Lists of pointers in several shapes, and the time that $PROGRAM takes to pack them.
import os
import random
import resource
import subprocess
import time


def nine_in_ten(rng, size, word):
    return (at for at in range(0, size, word) if rng.random() < 0.9)


def arrays(shortest, longest):
    """Each array has a one-word header, and then its pointers."""

    def offsets(rng, size, word):
        at = 0
        while at < size:
            end = at + word + word * rng.randint(shortest, longest)
            yield from range(at + word, min(end, size), word)
            at = end

    return offsets


def records(one_in, record_size=48, fields=(0, 8, 32)):
    """One pointer in so many is left out."""

    def offsets(rng, size, _word):
        starts = range(0, size - record_size + 1, record_size)
        return (start + field for start in starts for field in fields if rng.random() * one_in >= 1)

    return offsets


def write_list(name, shape, mebibytes, word):
    with open("image", "wb") as file:
        file.truncate(mebibytes << 20)
    with open(name, "w") as file:
        file.writelines(f"{offset}\n" for offset in shape(random.Random(1), mebibytes << 20, word))


def processor_time():
    """Counts the time that finished programs have computed for, which other load hardly changes."""
    return resource.getrusage(resource.RUSAGE_CHILDREN).ru_utime


def pack_time(name, word, page_size, clock):
    start = clock()
    sizes = ["--pointer-size", str(word), "--page-size", str(page_size)]
    subprocess.run([os.environ["PROGRAM"], "pack", "image", name, *sizes, "-o", f"{name}.table"], check=True)
    return clock() - start


class Race:
    """Holds pack to twice the time that nine words in ten take, in an image of the same size."""

    def __init__(self, mebibytes, word, clock=time.monotonic):
        self.mebibytes, self.word, self.clock = mebibytes, word, clock
        write_list("nine", nine_in_ten, mebibytes, word)
        self.yardsticks = {page_size: pack_time("nine", word, page_size, clock) for page_size in [4096, 65536]}

    def run(self, title, shape, old_sizes=None):
        """If there's an earlier table's size for each page size, the new one may be 5% larger."""
        write_list("list", shape, self.mebibytes, self.word)
        for i, (page_size, yardstick) in enumerate(self.yardsticks.items()):
            # A busy machine can slow any one run down.
            for _ in range(3):
                seconds = pack_time("list", self.word, page_size, self.clock)
                if seconds <= 2 * yardstick:
                    break
                yardstick = pack_time("nine", self.word, page_size, self.clock)

            size = os.path.getsize("list.table")
            case = f"{title}, {self.mebibytes} MiB, {self.word}-byte words, pages of {page_size}"
            report = f"{case}: {seconds:.1f} s against {yardstick:.1f} s, and {size} bytes"
            print(report, flush=True)
            assert seconds <= 2 * yardstick, report
            assert old_sizes is None or size <= old_sizes[i] * 1.05, report
