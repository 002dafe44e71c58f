"""Helpers for the scripts that make a class's set. With no #! line, this isn't run as a test."""
import html
import io
import os
import re
import subprocess
from pathlib import Path

import student

PROGRAM = os.environ["PROGRAM"]
NAMES = ["Lee, Ann", "Zoë O'Neill", '<b>Tom</b> & "Jo"', "W" * 40, "Mary  Ann", "Ben", "Ben"]
FULL_CLASS = [(NAMES[i % 7], [*student.LEVELS][i // 2 % 3], "") for i in range(200)]
PAGE = re.compile(r"<svg.*?</svg>\n", re.DOTALL)
ROW = r"<tr><td>(\d+)</td><td[^>]*><bdi>(.*?)</bdi></td><td>(\w+)</td><td>(\d+)</td><td>(\w)</td>"


def write_list(students):
    """Each is a name, a level and a seed, which is empty for a new map."""
    lines = [f"{name}: {level} {seed}".rstrip() + "\n" for name, level, seed in students]
    Path("class.txt").write_text("".join(lines), "utf-8")


def make_set(set_seed, maps="maps.html", keys="keys.html"):
    """Saves the set for the list that was last written, and returns the text of its two files."""
    options = ["--class", "class.txt", "--seed", str(set_seed), "-o", maps, "--key", keys]
    subprocess.run([PROGRAM, *options], check=True)
    return Path(maps).read_text("utf-8"), Path(keys).read_text("utf-8")


def pages(file):
    return PAGE.findall(file)


def read(page):
    return student.Sheet(io.StringIO(page))


def without_name(page):
    """Also numbers the ids in order, since a set's keys each have their own."""
    for number, name in enumerate(re.findall(r" id='(\w+)'", page)):
        page = page.replace(f" id='{name}'", f" id='{number}'").replace(f"#{name})", f"#{number})")
    return re.sub(r"<text [^>]*>Name[ :][^<]*</text>", "", page)


def check_largest_set(students, set_seed):
    """Solves each of 200 maps from its page alone, marks it by the keys, and returns the maps."""
    write_list(students)
    maps, keys = make_set(set_seed)
    assert str(set_seed) not in maps and keys.index(str(set_seed)) < keys.index("<table")
    assert not re.search(r"<script|<!--|href=|src=|url\([^#]", maps + keys)

    rows = re.findall(ROW, keys[: keys.index("<svg")])
    assert len({seed for _, _, _, seed, _ in rows}) == 200
    answers = []
    for (name, level, given), row, map_page, key_page in zip(
        students, rows, pages(maps), pages(keys), strict=True
    ):
        sheet, key, seed = read(map_page), read(key_page), row[3]
        assert given in ("", seed)
        answer = student.solve(sheet)
        assert answer not in answers[-2:]
        answers.append(answer)
        assert [*map(html.unescape, row)] == [str(len(answers)), name, level, seed, answer]
        student.check_key(key, sheet, answer)
        assert f"Name: {name}" in sheet.words and f"Name: {name}" in key.words

        options = ["--seed", seed, "--level", level, "-o", "map.svg", "--key", "key.svg"]
        subprocess.run([PROGRAM, *options], check=True)
        assert without_name(map_page) == without_name(Path("map.svg").read_text("utf-8"))
        assert without_name(key_page) == without_name(Path("key.svg").read_text("utf-8"))

    # Outside its maps, the students' file is the same for every set.
    write_list(students[:1])
    assert PAGE.sub("", maps) == PAGE.sub("", make_set(1)[0])
    return maps
