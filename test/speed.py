#!/usr/bin/env python3
# Times the built program, $PROGRAM, on lists that are full of brief repeats.
from timing import Race, arrays, processor_time, records

race = Race(48, 8, processor_time)
race.run("records with 1 in 200 left out", records(200), [133_260, 67_248])
race.run("arrays of 3 to 120", arrays(3, 120), [335_298, 206_261])
