#!/usr/bin/env python3
"""Solves the built program's maps as a student would, knowing only what's printed on them,
and then compares the key with its own working.

It shares nothing with the program. It measures in millimetres of paper, takes its yard from the
scale bar and its north from the arrow, and reads the clues as English.
"""
import cmath
import copy
import hashlib
import itertools
import math
import os
import re
import subprocess
import xml.etree.ElementTree as ElementTree
from pathlib import Path

# Each of these seeds makes an awkward map on one level, and is tried on all three.
BISECTORS_MEET_ON_THE_EDGE = [1266, 2102]
QUARTER_TURN_HAS_A_SHORT_ARM = [412389, 871616, 947647]
WIDE_PATH_PUTS_A_SPOT_IN_DOUBT = [924332, 235664, 403052]
SHORT_LINES = [
    line.split()
    for line in Path(__file__).with_name("short_lines.txt").read_text().splitlines()
    if not line.startswith("#")
]
SEEDS = [
    *range(100),
    2**32 - 1,
    *BISECTORS_MEET_ON_THE_EDGE,
    *QUARTER_TURN_HAS_A_SHORT_ARM,
    *WIDE_PATH_PUTS_A_SPOT_IN_DOUBT,
    *(int(seed) for _, seed in SHORT_LINES),
]
BASICS = ["circle", "bisector", "parallel"]
LEVELS = {
    "easy": (BASICS, "ABCDEFGHJK"),
    "medium": ([*BASICS, "perpendicular"], "ABCDEFGHJKLMNPQ"),
    "hard": ([*BASICS, "angle bisector", "quarter turn"], "ABCDEFGHJKLMNPQRSTUV"),
}
# Of seeds 0 to 99, as they've been handed out. If one changes, mend the code and leave it as it is.
FINGERPRINTS = dict(easy="1813d161547066a2", medium="698bc73b9f7ffaa4", hard="e0f7654e53caf2f4")
PENCIL_ERROR = 3.0
RULER_ERROR = cmath.rect(1, math.radians(2))
NUMBERS = dict(two=2, three=3, four=4, five=5, six=6, seven=7, eight=8, nine=9)
COMPASS = ["north", "north-east", "east", "south-east", "south", "south-west", "west", "north-west"]


def numbers(text):
    return [float(number) for number in re.findall(r"-?[\d.]+", text)]


def points(text):
    values = numbers(text)
    return [complex(x, y) for x, y in zip(values[::2], values[1::2])]


def having(element, name):
    return element.findall(f".//*[@class='{name}']")


def yards(clue):
    return NUMBERS[re.search(r"(\w+) yards", clue)[1]]


class Sheet:
    """A printed page. A point is a complex number of millimetres from the garden's corner."""

    def __init__(self, path):
        self.root = ElementTree.parse(path).getroot()
        _, _, width, height = numbers(self.root.get("viewBox"))
        assert (self.root.get("width"), self.root.get("height")) == ("210mm", "279mm")
        self.unit = 210 / width
        assert math.isclose(self.unit, 279 / height)

        [garden] = having(self.root, "garden")
        self.corner = self.position(garden)
        self.spots = {self.name(spot): self.read_cross(spot) for spot in having(garden, "spot")}
        self.features = {self.name(dot): self.read_dot(dot) for dot in having(garden, "landmark")}
        for straight in having(garden, "straight"):
            self.features[self.name(straight)] = self.points(straight.find("{*}path").get("d"))
        self.clues = [clue.text for clue in having(self.root, "clue")]
        self.words = [text.text for text in self.root.findall(".//{*}text")]
        self.yard = self.read_scale()
        self.north = self.read_north()

    def name(self, element):
        [name] = having(element, "name")
        return name.text

    def points(self, text):
        return [point * self.unit for point in points(text)]

    def position(self, element):
        assert re.fullmatch(r"translate\([^)]*\)", element.get("transform"))
        return self.points(element.get("transform"))[0]

    def read_cross(self, spot):
        a, b, c, d = self.points(spot.find("{*}path").get("d"))
        assert a + b == c + d, "a cross's strokes don't meet in the middle"
        return self.position(spot) + (a + b) / 2

    def read_dot(self, landmark):
        dot = landmark.find("{*}circle")
        return self.position(landmark) + self.points(f"{dot.get('cx', 0)} {dot.get('cy', 0)}")[0]

    def read_north(self):
        """Returns the step of length 1 that the arrow points along. Its letters have to agree."""
        [rose] = [
            group
            for group in self.root
            if sorted(text.text for text in group.findall(".//{*}text")) == sorted("NESW")
        ]
        self.position(rose)
        assert not rose.findall(".//*[@transform]"), "a part of the arrow is turned"

        # The head is two triangles, which share the tip.
        halves = [points(half.get("d")) for half in rose.findall(".//{*}path[@fill]")]
        [tip] = {max(corners, key=abs) for corners in halves}
        north = tip / abs(tip)
        [letters] = rose.findall("{*}g[@text-anchor='middle']")
        half_height = 0.35 * float(letters.get("font-size"))
        for letter in letters:
            middle = complex(float(letter.get("x", 0)), float(letter.get("y")) - half_height)
            way = north * 1j ** "NESW".index(letter.text)
            assert abs(middle / abs(middle) - way) < 0.02, f"{letter.text} is out of place"
        return north

    def read_scale(self):
        [scale] = having(self.root, "scale")
        self.position(scale)
        marks = {int(mark.text): float(mark.get("x")) for mark in having(scale, "mark")}
        blocks = scale.findall("{*}rect")
        assert len(blocks) == 10
        for i, block in enumerate(blocks):
            left, width = float(block.get("x")), float(block.get("width"))
            assert (left, left + width) == (marks[i], marks[i + 1]) and width == marks[1]
        unit, caption = [text.text for text in scale.findall("{*}text") if not text.get("class")]
        assert unit == "yards" and caption.startswith("At full size, 1 cm stands for 1 yard.")
        return marks[1] * self.unit

    def named(self, clue):
        """Returns the landmarks and straights that a clue mentions."""
        return [feature for name, feature in self.features.items() if f"the {name}" in clue]

    def construction(self, clue):
        is_from_dot = isinstance(self.named(clue)[0], complex)
        if " yards " in clue:
            return "circle" if is_from_dot else "parallel"
        if " nearer " in clue:
            return "bisector" if is_from_dot else "angle bisector"
        return "perpendicular" if " further " in clue else "quarter turn"

    def pivot(self, clue):
        """Returns the point that a clue's line is ruled outward from, if there is one."""
        match self.construction(clue), self.named(clue):
            case "bisector", [one, other]:
                return (one + other) / 2
            case "angle bisector", [(start, end), (other_start, other_end)]:
                before = ((other_start - start) / (end - start)).imag
                after = ((other_end - start) / (end - start)).imag
                return other_start + (other_end - other_start) * before / (before - after)
            case "perpendicular" | "quarter turn", [landmark]:
                return landmark
        assert self.construction(clue) in ["circle", "parallel"]
        return None

    def distance(self, point, name, to_ends):
        feature = self.features[name]
        if isinstance(feature, complex):
            return abs(point - feature)
        start, end = feature
        along = ((point - start) / (end - start)).real
        if to_ends:
            along = min(max(along, 0), 1)
        return abs(point - (start + along * (end - start)))

    def bearing(self, point, name):
        return math.degrees(cmath.phase((point - self.features[name]) / self.north))

    def fits(self, clue, point, to_ends=False):
        """With to_ends, a straight stops where it's drawn to, and isn't extended."""
        if found := re.fullmatch(r"It is within (\w+) yards of the (.+)\.", clue):
            return self.distance(point, found[2], to_ends) <= NUMBERS[found[1]] * self.yard
        if found := re.fullmatch(r"It is more than (\w+) yards from the (.+)\.", clue):
            return self.distance(point, found[2], to_ends) > NUMBERS[found[1]] * self.yard
        if found := re.fullmatch(r"It is nearer the (.+) than the (.+)\.", clue):
            return self.distance(point, found[1], to_ends) < self.distance(point, found[2], to_ends)
        if found := re.fullmatch(r"It is further (\w+) than the (.+)\.", clue):
            return (self.bearing(point, found[2]) - 45 * COMPASS.index(found[1]) + 90) % 360 < 180
        found = re.fullmatch(r"Seen from the (.+), it is between (.+) and (.+)\.", clue)
        first, last = 45 * COMPASS.index(found[2]), 45 * COMPASS.index(found[3])
        assert (last - first) % 360 == 90
        return (self.bearing(point, found[1]) - first) % 360 < 90

    def survivors(self, clues):
        return [letter for letter, at in self.spots.items() if all(self.fits(c, at) for c in clues)]


def ring(centre, radius, count=24):
    return [centre + radius * 1j ** (4 * i / count) for i in range(count)]


def askew(point, pivot):
    """Returns where a point seems to be to a line that's ruled truly, or turned either way."""
    if pivot is None:
        return [point]
    return [pivot + (point - pivot) * RULER_ERROR**turns for turns in [-1, 0, 1]]


def check_contents(sheet, level):
    """The map has what its level promises, and the order of its spots tells nothing."""
    constructions, letters = LEVELS[level]
    assert sorted(map(sheet.construction, sheet.clues)) == sorted(constructions)
    assert [sheet.name(spot) for spot in having(sheet.root, "spot")] == list(letters)
    places = list(sheet.spots.values())
    assert places == sorted(places, key=lambda at: (at.real, at.imag)), "not from west to east"
    assert all(abs(one - other) > 15 for one, other in itertools.combinations(places, 2))

    landmarks = [sheet.name(dot) for dot in having(sheet.root, "landmark")]
    assert len(landmarks) == len(set(landmarks)) == 5
    assert len({"oak", "pine", "apple tree", "cherry tree"}.intersection(landmarks)) == 3


def solve(sheet):
    """Checks that the map is fair, and returns its answer."""
    assert math.isclose(sheet.yard, 10), "a yard isn't the centimetre that the sheet says it is"
    assert sheet.north == -1j, "north isn't at the top"
    [answer] = sheet.survivors(sheet.clues)
    for clue in sheet.clues:
        assert len(sheet.survivors([c for c in sheet.clues if c != clue])) > 1, f"spare: {clue}"
        pivot = sheet.pivot(clue)
        for letter, at in sheet.spots.items():
            slips = [near for seen in askew(at, pivot) for near in ring(seen, PENCIL_ERROR - 0.01)]
            verdicts = {sheet.fits(clue, near) for near in slips}
            verdicts |= {sheet.fits(clue, at), sheet.fits(clue, at, to_ends=True)}
            assert len(verdicts) == 1, f"{letter} is too close to call: {clue}"

    looks = set()
    for spot in having(sheet.root, "spot"):
        markup = ElementTree.tostring(spot, encoding="unicode").strip()
        looks.add(re.sub(r"translate\([^)]*\)|>[A-Z]<", "", markup))
    assert len(looks) == 1, "one spot is drawn differently"
    return answer


def drawn_width(sheet, name):
    """Returns the width of the widest stroke that runs along a straight's black line."""
    widths = []
    for path in having(sheet.root, "garden")[0].findall("{*}path"):
        ends = sheet.points(path.get("d"))
        if all(sheet.distance(end, name, to_ends=False) < 0.05 for end in ends):
            widths.append(float(path.get("stroke-width")) * sheet.unit)
    return max(widths)


def check_sides(sheet):
    """No clue says anything else of a spot to a student who measures from a straight's side."""
    for name, way in itertools.product(["path", "picket fence"], [1j, -1j]):
        start, end = sheet.features[name]
        step = way * (end - start) / abs(end - start) * drawn_width(sheet, name) / 2
        misread = copy.copy(sheet)
        misread.features = {**sheet.features, name: [start + step, end + step]}
        for clue, (letter, at) in itertools.product(sheet.clues, sheet.spots.items()):
            assert misread.fits(clue, at) == sheet.fits(clue, at), f"{letter} is in doubt: {clue}"
    assert drawn_width(sheet, "path") <= 4, "the path is over 4 mm wide"


def span(sheet, text):
    """Returns where some words would start and end in a wide font, since fonts differ."""
    width = 0.65 * float(text.get("font-size")) * len(text.text)
    anchor = {None: 0, "middle": 0.5, "end": 1}[text.get("text-anchor")]
    left = float(text.get("x")) - anchor * width
    return left * sheet.unit, (left + width) * sheet.unit


def check_spacing(sheet):
    """No gap is made of spaces. Words that share a line are 10 mm apart, and inside the margins."""
    for words in sheet.words:
        assert words == " ".join(words.split()), f"spaces would be lost: {words}"

    margin = sheet.corner.real
    for one, other in itertools.combinations(sheet.root.findall("{*}text"), 2):
        if one.get("y") == other.get("y"):
            (left, gap_start), (gap_end, right) = sorted([span(sheet, one), span(sheet, other)])
            assert gap_end - gap_start >= 10, f"{other.text} runs on from {one.text}"
            assert margin <= left and right <= 210 - margin, f"in a margin: {one.text} {other.text}"


def shapes(sheet, path):
    """Reads a path's outline as circles, (centre, radius), and lists of corners."""
    found = []
    for part in path.get("d").split("M")[1:]:
        if "A" in part:
            x, y, radius, _, _, _, _, far_x, far_y, *_ = numbers(part)
            assert (far_x - x, far_y) == (2 * radius, y)
            found.append((complex(x + radius, y) * sheet.unit, radius * sheet.unit))
        else:
            found.append(sheet.points(part))
    return found


def encloses(shape, point):
    if isinstance(shape, tuple):
        return abs(point - shape[0]) < shape[1]
    turns = [((point - a) / (b - a)).imag for a, b in zip(shape, shape[1:] + shape[:1]) if a != b]
    assert turns, "an outline is all one point"
    return all(turn > 0 for turn in turns) or all(turn < 0 for turn in turns)


def gap(shape, point):
    """Returns how far a point is from a drawn circle or segment."""
    if isinstance(shape, tuple):
        return abs(abs(point - shape[0]) - shape[1])
    start, end = shape
    along = min(max(((point - start) / (end - start)).real, 0), 1)
    return abs(point - (start + along * (end - start)))


def is_by_boundary(sheet, clue, point, reach=0.05):
    return len({sheet.fits(clue, near) for near in ring(point, reach, count=8)}) == 2


# Rows of points all over the garden, at steps that keep them off any exact boundary.
GRID = [[complex(0.317 + 5.123 * x, 0.419 + 5.171 * y) for x in range(34)] for y in range(26)]


def check_lines(key):
    """Every drawn line is on its clue's boundary, and none of the boundary is missing."""
    groups = having(key.root, "boundary")
    assert len(groups) == len(key.clues)
    for clue, group in zip(key.clues, groups):
        drawn = [shape for path in group for shape in shapes(key, path)]
        for shape in drawn:
            on_it = ring(*shape) if isinstance(shape, tuple) else shape
            assert all(is_by_boundary(key, clue, point) for point in on_it), f"stray line: {clue}"

        for row in GRID + list(zip(*GRID)):
            for here, there in zip(row, row[1:]):
                if key.fits(clue, here) != key.fits(clue, there):
                    assert min(gap(shape, here) for shape in drawn) < 5.2, f"missing line: {clue}"


def read_arc(key, path):
    """Returns a short clockwise arc's radius, and the point half way along it."""
    x, y, radius, _, _, is_long, is_clockwise, end_x, end_y = numbers(path.get("d"))
    assert is_clockwise and not is_long
    half = complex(end_x - x, end_y - y) / 2
    bulge = radius - math.sqrt(radius**2 - abs(half) ** 2)
    return radius * key.unit, (complex(x, y) + half - 1j * bulge * half / abs(half)) * key.unit


def check_arcs(key):
    """Each ruled line has arcs of its colour on it, and a parallel's have the clue's distance."""
    [garden] = having(key.root, "garden")
    for clue, lines in zip(key.clues, having(garden, "boundary")):
        marks = garden.findall(f"{{*}}path[@stroke='{lines[0].get('stroke')}']")
        arcs = [read_arc(key, mark) for mark in marks if "A" in mark.get("d")]
        assert all(radius <= 90 for radius, _ in arcs)
        if key.construction(clue) != "circle":
            # An angle's arcs start from its corner, which is rounded to 0.1 mm.
            reach = 0.15 if key.construction(clue) == "angle bisector" else 0.05
            on_line = [at for _, at in arcs if is_by_boundary(key, clue, at, reach)]
            assert len(on_line) >= 2, f"missing arcs: {clue}"
        if key.construction(clue) == "parallel":
            assert all(math.isclose(radius, yards(clue) * key.yard) for radius, _ in arcs)


def check_shading(key):
    """The shade is painted through the stencil of each group that it's in."""
    [shade] = having(key.root, "shade")
    stencils = [shapes(key, shade)]
    for group in key.root.findall(".//*[@clip-path]"):
        if having(group, "shade"):
            [path] = key.root.find(f".//*[@id='{group.get('clip-path')[5:-1]}']")
            assert path.get("clip-rule") == "evenodd"
            stencils.append(shapes(key, path))

    for point in [*key.spots.values(), *(point for row in GRID for point in row)]:
        is_shaded = all(sum(encloses(shape, point) for shape in each) % 2 for each in stencils)
        if is_shaded != all(key.fits(clue, point) for clue in key.clues):
            # Outlines are rounded to 0.01 mm.
            assert any(is_by_boundary(key, clue, point) for clue in key.clues), f"shade at {point}"


def method(key, clue, line_count):
    """Returns what the key should tell a teacher to draw, in centimetres of paper."""
    match key.construction(clue):
        case "circle":
            return f"Circle of radius {yards(clue) * key.yard / 10:g} cm."
        case "parallel":
            [(start, end)] = key.named(clue)
            length = f"{yards(clue) * key.yard / 10:g} cm"
            if start.real == end.real or start.imag == end.imag:
                return f"Parallel line, {length} away."
            return f"Parallel lines, {length} each side."
        case "bisector":
            return "Perpendicular bisector."
        case "angle bisector":
            return "Angle bisector." if line_count == 1 else "Angle bisectors."
        case "perpendicular":
            return "Perpendicular to the garden's edge."
        case "quarter turn":
            return "Two right angles, bisected."


def check_workings(key):
    workings, lines = having(key.root, "working"), having(key.root, "boundary")
    assert len(workings) == len(key.clues)
    for i, clue in enumerate(key.clues):
        gone = set(key.survivors(key.clues[:i])) - set(key.survivors(key.clues[: i + 1]))
        expected = f"{method(key, clue, len(lines[i]))} Rules out {', '.join(sorted(gone))}."
        assert workings[i].text == expected, f"{workings[i].text} should be {expected}"


def clue_numbers(key, parent):
    """Returns the value, colour and place of each clue's number."""
    return [
        (int(group[1].text), group[0].get("fill"), key.position(group))
        for group in parent
        if [part.tag.split("}")[1] for part in group] == ["circle", "text"]
    ]


def check_numbers(key):
    """Each line has the number and the colour of its own clue."""
    listed = clue_numbers(key, key.root)
    assert [number for number, _, _ in listed] == [*range(1, len(key.clues) + 1)]
    colours = [colour for _, colour, _ in listed]
    assert len(set(colours)) == len(colours)
    lines = having(key.root, "boundary")
    assert [{path.get("stroke") for path in group} for group in lines] == [{c} for c in colours]

    placed = clue_numbers(key, having(key.root, "garden")[0])
    assert {number[:2] for number in placed} == {number[:2] for number in listed}
    for number, _, at in placed:
        drawn = [shape for path in lines[number - 1] for shape in shapes(key, path)]
        assert min(gap(shape, at) for shape in drawn) < 0.05, f"{number} is off its line"


def check_nothing_is_hidden(key):
    """No number covers a dot, a cross, a letter or another number."""
    [garden] = having(key.root, "garden")
    # Each is a middle and a radius.
    shown = [(key.read_dot(landmark), 0.8) for landmark in having(garden, "landmark")]
    for spot in having(garden, "spot"):
        cross = key.read_cross(spot)
        shown += [(cross, 1.6), (cross + key.position(spot.find("{*}g")) - 2j, 1.6)]
    for number, _, at in clue_numbers(key, garden):
        assert all(abs(at - other) > 2.4 + size for other, size in shown), f"{number} hides a mark"
        shown.append((at, 2.4))


def check_key(key, sheet, answer):
    for part in ["corner", "yard", "north", "features", "spots", "clues"]:
        assert getattr(key, part) == getattr(sheet, part), f"the key has a different {part}"

    assert key.root.find("{*}title").text == f"Key: the bone is at {answer}"
    assert f"Key: the bone is at {answer}" in key.words and f"That leaves {answer}." in key.words
    [circled] = having(key.root, "answer")
    assert key.points(f"{circled.get('cx')} {circled.get('cy')}") == [key.spots[answer]]

    check_workings(key)
    check_lines(key)
    check_numbers(key)
    check_nothing_is_hidden(key)
    check_arcs(key)
    check_shading(key)


def fingerprint(sheets):
    """Covers all that has to line up when a new key is laid over an old map."""
    parts = [(each.corner, each.yard, each.features, each.spots, each.clues) for each in sheets]
    return hashlib.sha256(repr(parts).encode()).hexdigest()[:16]


def main():
    for level in LEVELS:
        keys = {}
        for seed in SEEDS:
            options = ["--seed", str(seed), "--level", level, "-o", "map.svg", "--key", "key.svg"]
            print(*options)
            subprocess.run([os.environ["PROGRAM"], *options], check=True)
            sheet, key = Sheet("map.svg"), Sheet("key.svg")
            assert sheet.words[-1] == key.words[-1] == f"Seed {seed}, {level}"
            check_contents(sheet, level)
            for each in [sheet, key]:
                check_spacing(each)
                check_sides(each)
            check_key(key, sheet, solve(sheet))
            keys[seed] = key
        found = fingerprint(keys[seed] for seed in range(100))
        assert found == FINGERPRINTS[level], f"{level} keys no longer mark the old maps: {found}"


if __name__ == "__main__":
    main()
