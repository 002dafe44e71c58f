#!/usr/bin/env python3
"""Solves each map in the largest class's set from its page alone, and marks it by the keys.

Then it counts how often a guess wins at each place, in sets whose seeds are 1, 2, 3 and so on.
"""
import collections
import concurrent.futures
import tempfile

from classes import FULL_CLASS, check_largest_set, make_set, pages, read, write_list

# Ways to rank the spots without reading a clue.
ORDERS = {
    "by letter": lambda at, spots: (at.real, at.imag),
    "from the north": lambda at, spots: at.imag,
    "from the middle": lambda at, spots: abs(at - (85 + 65j)),
    "from the edge": lambda at, spots: min(at.real, 170 - at.real, at.imag, 130 - at.imag),
    "by loneliness": lambda at, spots: sum(sorted(abs(at - other) ** 2 for other in spots)[:3]),
}


def make_maps(set_seed):
    """Several sets are made at once, so each has its own folder."""
    with tempfile.TemporaryDirectory(dir=".") as folder:
        return make_set(set_seed, f"{folder}/maps.html", f"{folder}/keys.html")[0]


def check_odds(set_count=600):
    """The seeds are fixed, so this can't fail by chance."""
    write_list(("Ann", level, "") for level in ["medium", "easy", "hard", "easy"])
    wins = collections.Counter()
    with concurrent.futures.ThreadPoolExecutor(3) as pool:
        for maps in pool.map(make_maps, range(1, set_count + 1)):
            for place, sheet in enumerate(map(read, pages(maps))):
                [answer] = sheet.survivors(sheet.clues)
                spots = list(sheet.spots.values())
                for order, measure in ORDERS.items():
                    ranked = sorted(spots, key=lambda at: measure(at, spots))
                    wins[place, order, ranked.index(sheet.spots[answer])] += len(spots)

    [(guess, score)] = wins.most_common(1)
    print(f"the best guess, {guess}, wins {score / set_count:.2f} times as often as a blind one")
    assert score <= 2 * set_count


check_largest_set(FULL_CLASS, 3141592653)
check_odds()
