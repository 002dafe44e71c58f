#!/usr/bin/env python3
"""Solves each map in the largest class's set from its page alone, and marks it by the keys.

Then it counts how often a guess wins at each place, in sets whose seeds are 1, 2, 3 and so on.
"""
import collections
import concurrent.futures
import html
import io
import os
import re
import subprocess
from pathlib import Path

import student

PROGRAM = os.environ["PROGRAM"]
NAMES = ["Lee, Ann", "Zoë O'Neill", '<b>Tom</b> & "Jo"', "W" * 40, "Mary  Ann", "Ben", "Ben"]
FULL_CLASS = [(NAMES[i % 7], [*student.LEVELS][i // 2 % 3], "") for i in range(200)]
PAGE = re.compile(r"<svg.*?</svg>\n", re.DOTALL)
ROW = r"<tr><td>(\d+)</td><td[^>]*><bdi>(.*?)</bdi></td><td>(\w+)</td><td>(\d+)</td><td>(\w)</td>"


def write_list(students):
    """Each is a name, a level and a seed, which is empty for a new map."""
    lines = [f"{name}: {level} {seed}".rstrip() + "\n" for name, level, seed in students]
    Path("class.txt").write_text("".join(lines), "utf-8")


def make_set(set_seed):
    maps, keys = Path(f"maps{set_seed}.html"), Path(f"keys{set_seed}.html")
    options = ["--class", "class.txt", "--seed", str(set_seed), "-o", maps, "--key", keys]
    subprocess.run([PROGRAM, *options], check=True)
    files = maps.read_text("utf-8"), keys.read_text("utf-8")
    maps.unlink()
    keys.unlink()
    return files


def pages(file):
    return PAGE.findall(file)


def read(page):
    return student.Sheet(io.StringIO(page))


def without_name(page):
    """Also numbers the ids in order, since a set's keys each have their own."""
    for number, name in enumerate(re.findall(r" id='(\w+)'", page)):
        page = page.replace(f" id='{name}'", f" id='{number}'").replace(f"#{name})", f"#{number})")
    return re.sub(r"<text [^>]*>Name[ :][^<]*</text>", "", page)


def check_largest_set(students, set_seed):
    write_list(students)
    maps, keys = make_set(set_seed)
    assert str(set_seed) not in maps and keys.index(str(set_seed)) < keys.index("<table")
    assert not re.search(r"<script|<!--|href=|src=|url\([^#]", maps + keys)

    rows = re.findall(ROW, keys[: keys.index("<svg")])
    assert len({seed for _, _, _, seed, _ in rows}) == 200
    answers = []
    for (name, level, given), row, map_page, key_page in zip(
        students, rows, pages(maps), pages(keys), strict=True
    ):
        sheet, key, seed = read(map_page), read(key_page), row[3]
        assert given in ("", seed)
        answer = student.solve(sheet)
        assert answer not in answers[-2:]
        answers.append(answer)
        assert [*map(html.unescape, row)] == [str(len(answers)), name, level, seed, answer]
        student.check_key(key, sheet, answer)
        assert f"Name: {name}" in sheet.words and f"Name: {name}" in key.words

        options = ["--seed", seed, "--level", level, "-o", "map.svg", "--key", "key.svg"]
        subprocess.run([PROGRAM, *options], check=True)
        assert without_name(map_page) == without_name(Path("map.svg").read_text("utf-8"))
        assert without_name(key_page) == without_name(Path("key.svg").read_text("utf-8"))

    # Outside its maps, the students' file is the same for every set.
    write_list(students[:1])
    assert PAGE.sub("", maps) == PAGE.sub("", make_set(1)[0])
    return maps


# Ways to rank the spots without reading a clue.
ORDERS = {
    "by letter": lambda at, spots: (at.real, at.imag),
    "from the north": lambda at, spots: at.imag,
    "from the middle": lambda at, spots: abs(at - (85 + 65j)),
    "from the edge": lambda at, spots: min(at.real, 170 - at.real, at.imag, 130 - at.imag),
    "by elbow room": lambda at, spots: sum(sorted(abs(at - other) ** 2 for other in spots)[:3]),
}


def check_odds(set_count=600):
    """The seeds are fixed, so this can't fail by chance."""
    write_list(("Ann", level, "") for level in ["medium", "easy", "hard", "easy"])
    wins = collections.Counter()
    with concurrent.futures.ThreadPoolExecutor(3) as pool:
        for maps, _ in pool.map(make_set, range(1, set_count + 1)):
            for place, sheet in enumerate(map(read, pages(maps))):
                [answer] = sheet.survivors(sheet.clues)
                spots = list(sheet.spots.values())
                for order, measure in ORDERS.items():
                    ranked = sorted(spots, key=lambda at: measure(at, spots))
                    wins[place, order, ranked.index(sheet.spots[answer])] += len(spots)

    [(guess, score)] = wins.most_common(1)
    print(f"the best guess, {guess}, wins {score / set_count:.2f} times as often as a blind one")
    assert score <= 2 * set_count


if __name__ == "__main__":
    check_largest_set(FULL_CLASS, 3141592653)
    check_odds()
