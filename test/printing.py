#!/usr/bin/env python3
"""Opens a class's files in Chromium, measures names and letters, and prints on A4 and US Letter."""
import base64
import json
import os
import re
import shutil
import subprocess
import sys
import zlib
from pathlib import Path

from classes import PROGRAM, make_set, write_list
from student import SHORT_LINES

PAPERS = {"A4": (210, 297), "US Letter": (215.9, 279.4)}
NAMES = [
    *["I", "Jeff", "Mary   Ann", '<b>Tom</b> & "Jo"', "Maximiliana Featherstonehaugh-Cholmondel"],
    *["محمد عبد الرحمن", "Nguyễn Thị Ễ"],
    *(character * 40 for character in "Wé@шi王🐕⸻"),
]


class Browser:
    """One tab, driven by the DevTools protocol over descriptors 3 and 4."""

    def __init__(self, path):
        flags = "--headless --no-sandbox --remote-debugging-pipe --user-data-dir=profile"
        self.process = subprocess.Popen(
            ["sh", "-c", f'exec "$0" {flags} 3<&0 4>&1 >/dev/null 2>&1 </dev/null', path],
            stdin=subprocess.PIPE,
            stdout=subprocess.PIPE,
        )
        self.unread, self.tab = b"", {}
        target = self.call("Target.createTarget", url="about:blank")
        self.tab = self.call("Target.attachToTarget", flatten=True, **target)
        screen = dict(width=900, height=1200, deviceScaleFactor=1, mobile=False)
        self.call("Emulation.setDeviceMetricsOverride", **screen)

    def wait_for(self, is_wanted):
        while True:
            while b"\0" not in self.unread:
                self.unread += self.process.stdout.read1() or sys.exit("Chromium stopped")
            message, self.unread = self.unread.split(b"\0", 1)
            if is_wanted(message := json.loads(message)):
                return message

    def send(self, method, **params):
        message = dict(id=1, method=method, params=params, **self.tab)
        self.process.stdin.write(json.dumps(message).encode() + b"\0")
        self.process.stdin.flush()

    def call(self, method, **params):
        self.send(method, **params)
        return self.wait_for(lambda message: "id" in message)["result"]

    def open(self, name):
        self.call("Page.navigate", url=Path(name).resolve().as_uri())
        self.evaluate("new Promise(go => document.readyState == 'complete' ? go() : onload = go)")

    def evaluate(self, code):
        options = dict(returnByValue=True, awaitPromise=True)
        reply = self.call("Runtime.evaluate", expression=code, **options)
        assert "exceptionDetails" not in reply, reply
        return reply["result"].get("value")

    def print(self, width, height):
        reply = self.call("Page.printToPDF", paperWidth=width / 25.4, paperHeight=height / 25.4)
        return base64.b64decode(reply["data"])

    def picture(self):
        clip = dict(x=0, y=0, width=840, height=1116, scale=1)
        return self.call("Page.captureScreenshot", clip=clip)["data"]

    def close(self):
        self.tab = {}
        self.send("Browser.close")
        self.process.wait()


def sheets_by_page(pdf):
    """Returns, for each page, the top, width and height of each sheet on it, in millimetres."""
    pages = []
    for number in re.findall(rb"/Contents (\d+) 0 R", pdf):
        stream = re.search(rb"\n%s 0 obj.*?stream\n(.*?)endstream" % number, pdf, re.DOTALL)[1]
        drawing = zlib.decompress(stream).decode("latin-1")
        unit = float(drawing.split()[0]) * 25.4 / 72
        papers = re.findall(r"(\S+) 0 0 (\S+) \S+ (\S+) cm\n.*\n.*\n0 0 2100 2790 re\nf", drawing)
        pages.append(
            [
                [round(float(n) * unit * size, 1) for n, size in [(top, 1), (x, 2100), (y, 2790)]]
                for x, y, top in papers
            ]
        )
    return pages


def check_pages(browser, names, list_pages):
    """After the answer list, every page has one whole sheet, at full size."""
    write_list((name, "easy", "") for name in names)
    make_set(1)
    for name, first in [("maps.html", 0), ("keys.html", list_pages)]:
        browser.open(name)
        for paper, size in PAPERS.items():
            found = sheets_by_page(browser.print(*size))
            assert found == [[]] * first + [[[0, 210, 279]]] * len(names), (name, paper, found)


# For each sheet: its name as it's shown, that name's box, and the box of every other mark.
MEASURE = """[...document.querySelectorAll('svg')].map(sheet => {
    const paper = sheet.getBoundingClientRect(), name = sheet.querySelector('.student')
    const box = mark => {
        const { left, top, right, bottom } = mark.getBoundingClientRect()
        return [left - paper.x, top - paper.y, right - paper.x, bottom - paper.y]
            .map(pixels => pixels * 25.4 / 96)
    }
    const others = [...sheet.querySelectorAll('text, path, circle, rect')].slice(1)
        .filter(mark => mark != name && !mark.closest('[clip-path], clipPath'))
    return [name.textContent, name.getNumberOfChars(), box(name), others.map(box)]
})"""


def check_names(browser):
    """A name is whole, inside the margins, and clear of every mark, by 10 mm on its own line."""
    for file in ["maps.html", "keys.html"]:
        browser.open(file)
        for font in ["", "DejaVu Serif", "monospace"]:
            browser.evaluate(
                f"document.querySelectorAll('svg').forEach(s => s.style.fontFamily = '{font}')"
            )
            for name, measured in zip(NAMES, browser.evaluate(MEASURE), strict=True):
                words, shown, (left, top, right, bottom), others = measured
                assert words == f"Name: {name}" and shown == len(words.encode("utf-16-le")) / 2
                assert 20 <= left and right <= 190, (file, font, name, left, right)
                for other in others:
                    is_clear = other[3] <= top or other[1] >= bottom or other[2] <= left - 10
                    assert is_clear, (file, font, name, other)

    cells = "[...document.querySelectorAll('td:nth-child(2)')]"
    assert browser.evaluate(f"{cells}.map(cell => cell.innerText)") == NAMES
    assert browser.evaluate(f"{cells}.every(cell => cell.scrollWidth <= cell.clientWidth)")


def check_keys_look_the_same(browser):
    """Each is laid over the others, which stay in the document, in case it borrows from them."""
    # On screen, Chromium stretches a lone SVG to whole pixels.
    size = "width: 840px; height: 1116px"
    editions = re.findall(r">Seed (\d+), (\w+)<", Path("keys.html").read_text("utf-8"))
    for i, (seed, level) in enumerate(editions[:4]):
        options = ["--seed", seed, "--level", level, "-o", "map.svg", "--key", "key.svg"]
        subprocess.run([PROGRAM, *options], check=True)
        browser.open("key.svg")
        browser.evaluate(f"document.documentElement.style = '{size}'")
        alone = browser.picture()
        browser.open("keys.html")
        browser.evaluate(f"""const sheet = document.querySelectorAll('svg')[{i}]
            sheet.style = 'position: absolute; top: 0; {size}'
            sheet.querySelector('.student').remove()""")
        assert browser.picture() == alone, f"key {i + 1} doesn't look like its map's own"


# For each number and each cross or letter: the gap between them, by the letter's real outline.
GAPS = """[...document.querySelectorAll('svg')].flatMap(sheet => {
    const pen = new OffscreenCanvas(1, 1).getContext('2d')
    const box = mark => {
        if (mark.tagName == 'path') {
            const { x, y, width, height } = mark.getBBox(), rim = mark.getAttribute('stroke-width') / 2
            return [x - rim, y - rim, x + width + rim, y + height + rim]
        }
        Object.assign(pen, { font: getComputedStyle(mark).font, textAlign: 'center' })
        const ink = pen.measureText(mark.textContent), y = +mark.getAttribute('y')
        return [-ink.actualBoundingBoxLeft, y - ink.actualBoundingBoxAscent,
            ink.actualBoundingBoxRight, y + ink.actualBoundingBoxDescent]
    }
    const marks = [...sheet.querySelectorAll('.spot path, .spot .name')]
    return [...sheet.querySelectorAll('.garden circle:has(+ text)')].flatMap(number => marks.map(mark => {
        const { e: x, f: y } = mark.getCTM().inverse().multiply(number.getCTM())
        const [left, top, right, bottom] = box(mark)
        return Math.hypot(Math.max(left - x, 0, x - right), Math.max(top - y, 0, y - bottom))
            - number.getAttribute('r') - number.getAttribute('stroke-width') / 2
    }))
})"""


def check_marks_are_whole(browser):
    browser.open("keys.html")
    for font in ["", "DejaVu Serif"]:
        browser.evaluate(
            f"document.querySelectorAll('svg').forEach(s => s.style.fontFamily = '{font}')"
        )
        assert min(browser.evaluate(GAPS)) > 0, f"a number hides a mark {font}"


chromium = shutil.which("chromium")
if not chromium:
    Path(os.environ["SKIP_FILE"]).write_text("Chromium isn't installed")
    sys.exit()

browser = Browser(chromium)
try:
    check_pages(browser, ["Ann"], list_pages=1)
    check_pages(browser, ["W" * 40] * 35, list_pages=1)
    check_pages(browser, ["ш" * 40] * 71, list_pages=3)

    # A hard key has the least room for a name.
    write_list((name, "hard", "") for name in NAMES)
    make_set(1)
    check_names(browser)
    check_keys_look_the_same(browser)

    for level, seed in SHORT_LINES:
        write_list([("Ann", level, seed)])
        make_set(1)
        check_marks_are_whole(browser)
finally:
    browser.close()
