#!/usr/bin/env python3
# Times the built program, $PROGRAM, on images of up to 1 GiB. Run it in an empty folder, on a quiet
# machine. It takes about a quarter of an hour, and 6 GB of disk.
import os
import sys

sys.path.insert(0, os.path.join(os.path.dirname(os.path.abspath(__file__)), "..", "test"))
from timing import Race, arrays, records

# The sizes are those of the tables from before pack was made quick on these.
race = Race(256, 8)
race.run("arrays", arrays(3, 255), [1_230_383, 575_277])
race.run("records with 1 in 100 left out", records(100), [1_055_372, 488_378])
Race(256, 4).run("arrays", arrays(3, 255), [1_769_077, 1_071_483])

race = Race(1024, 8)
race.run("arrays", arrays(3, 255))
race.run("records with 1 in 100 left out", records(100))
race.run("records with 1 in 200 left out", records(200))
Race(1024, 4).run("arrays", arrays(3, 255))
