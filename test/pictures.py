#!/usr/bin/env python3
"""Looks at every mark in every landmark's picture, on both sheets, for any that's like its dot.

The dot is small, solid and dark. So a picture's lines have to be fine and its shapes larger than
the dot, and a shape has to be light, or very light if it's small. Colours are judged by their grey.
"""
import os
import re
import subprocess
import xml.etree.ElementTree as ElementTree

from student import numbers

LANDMARKS = {"oak", "apple tree", "cherry tree", "pine", "shed", "kennel", "birdbath"}

# Anything else, such as dashes or a scale, could make a dot that this script wouldn't see.
ATTRIBUTES = set("transform fill stroke stroke-width stroke-linejoin d cx cy r".split())
ARGUMENT_COUNTS = dict(M=2, L=2, H=1, V=1, Q=4, T=2, A=7)


def grey(colour):
    """Returns 0 for black, and 1 for white."""
    red, green, blue = bytes.fromhex(colour.removeprefix("#"))
    return (0.299 * red + 0.587 * green + 0.114 * blue) / 255


def outlines(path):
    """Returns the corners of each separate piece of a path."""
    pieces, at = [], 0j
    for command, text in re.findall(r"([A-Ya-y])([^A-Za-z]*)", path):
        values, count = numbers(text), ARGUMENT_COUNTS[command.upper()]
        if command in "Mm":
            pieces.append([])
        for end in range(count, len(values) + 1, count):
            origin, last = at if command.islower() else 0j, values[end - 1]
            if command in "Hh":
                at = complex(origin.real + last, at.imag)
            elif command in "Vv":
                at = complex(at.real, origin.imag + last)
            else:
                at = origin + complex(values[end - 2], last)
            pieces[-1].append(at)
    return pieces


def marks(element, inherited):
    """Yields each mark's size and style. A curve may bulge to more than that size."""
    assert ATTRIBUTES.issuperset(element.attrib), element.attrib
    assert re.fullmatch(r"(translate\([^)]*\))?", element.get("transform", ""))
    tag, style = element.tag.split("}")[1], {**inherited, **element.attrib}
    if tag == "circle":
        yield 2 * float(element.get("r")), style
    elif tag == "path":
        for corners in outlines(element.get("d")):
            yield max(abs(one - other) for one in corners for other in corners), style
    else:
        assert tag == "g", f"a {tag} can't be measured"
        for part in element:
            yield from marks(part, style)


def is_unlike_dot(size, style, dot):
    is_fine = float(style.get("stroke-width", 1)) <= dot / 4
    is_light = style["fill"] == "none" or grey(style["fill"]) >= (0.75 if size < 2.5 * dot else 0.5)
    is_unseen = style["fill"] == style.get("stroke", "none") == "none"
    return is_unseen or (is_fine and is_light and size >= 1.4 * dot)


seen, doubtful = set(), set()
for seed in [*range(10), 27, 375]:
    options = ["--level", "easy", "--seed", str(seed), "-o", "map.svg", "--key", "key.svg"]
    subprocess.run([os.environ["PROGRAM"], *options], check=True)
    for sheet in ["map.svg", "key.svg"]:
        root = ElementTree.parse(sheet).getroot()
        for landmark in root.findall(".//*[@class='landmark']"):
            name = landmark.find(".//*[@class='name']").text
            [dot] = landmark.findall("{*}circle")
            assert grey(dot.get("fill")) < 0.2, "the dot isn't black"

            # The dot is drawn after its picture, and in the same place.
            [picture, _] = root.findall(f".//*[@transform='{landmark.get('transform')}']")
            for size, style in marks(picture, {"fill": root.get("fill")}):
                seen.add(name)
                if not is_unlike_dot(size, style, 2 * float(dot.get("r"))):
                    doubtful.add(name)

assert seen == LANDMARKS
assert not doubtful, f"something could pass for the dot of: {', '.join(sorted(doubtful))}"
