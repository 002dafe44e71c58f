#!/usr/bin/env python3
"""Has 160 of 200 students keep last week's maps, and solves and marks the new set from its pages."""
import re

from classes import FULL_CLASS, ROW, check_largest_set, make_set, pages, write_list

write_list(FULL_CLASS)
old_maps, old_keys = make_set(3141592653)
old_seeds = [seed for _, _, _, seed, _ in re.findall(ROW, old_keys)]

students = [
    (name, level, old_seeds[i] if i % 25 >= 5 else "")
    for i, (name, level, _) in enumerate(FULL_CLASS)
]
maps = check_largest_set(students, 2718281828)
for (_, _, seed), old, new in zip(students, pages(old_maps), pages(maps), strict=True):
    assert (new == old) == (seed != "")
