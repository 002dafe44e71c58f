#!/usr/bin/env python3
"""Times the refusal of a full class whose last line clashes with another kept map.

It counts the processor's time, so that a busy machine doesn't fail it.
"""
import os
import re
import subprocess

from classes import PROGRAM, ROW, make_set, write_list

COMMAND = [PROGRAM, "--class", "class.txt", "-o", "maps.html", "--key", "keys.html"]


def seconds_used():
    return os.times().children_user + os.times().children_system


def check_refusal(seeds, reason, limit):
    write_list(("Ann", "hard", seed) for seed in seeds)
    for options in [["--seed", "1"], []]:
        start = seconds_used()
        ended = subprocess.run([*COMMAND, *options], capture_output=True, text=True)
        assert ended.returncode == 2 and f"line 200: {reason}" in ended.stderr, ended.stderr
        assert seconds_used() - start < limit, f"it took too long to say that {reason}"


write_list([("Ann", "hard", "")] * 200)
_, keys = make_set(2027)
whole_set = seconds_used()
*_, seeds, answers = zip(*re.findall(ROW, keys))

# Of the first hundred, one has the same answer as line 198. Its own line gives no seed.
alike = seeds[answers.index(answers[197], 0, 100)]
for step in [3, 1]:
    above = [seed if i % step == 0 and seed != alike else "" for i, seed in enumerate(seeds[:199], 1)]
    check_refusal([*above, seeds[197]], "line 198 gives the same seed", 1)
    check_refusal([*above, alike], "the map on line 198 has the same answer", whole_set)
