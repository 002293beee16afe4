#!/usr/bin/env python3
# Times the built program, $PROGRAM, on lists that are full of brief repeats.
import os
import random

from timing import Race, arrays, processor_time, records

# Idle cores wait in a loop, which would count as work.
if hasattr(os, "sched_setaffinity"):
    os.sched_setaffinity(0, sorted(os.sched_getaffinity(0))[:4])

race = Race(48, 8, processor_time)
race.run("records with 1 in 200 left out", records(200), [133_260, 67_248])
race.run("arrays of 3 to 120", arrays(3, 120), [335_298, 206_261])

# The same goes for other lengths of array, other records and other shares of holes.
rng = random.Random(1)
for word in [8, 4]:
    race = Race(3 * word, word, processor_time)
    for _ in range(2):
        longest = rng.randint(60, 600)
        race.run(f"arrays of 3 to {longest}", arrays(3, longest))

        size = 8 * rng.randint(4, 12)
        fields = sorted(rng.sample(range(0, size, 8), rng.randint(2, 4)))
        one_in = rng.randint(50, 500)
        race.run(f"{size}-byte records {fields} less 1 in {one_in}", records(one_in, size, fields))
