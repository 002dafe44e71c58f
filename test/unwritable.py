#!/usr/bin/env python3
"""Pairs each kind of output that can't be written with each kind that can, either way round.

The program exits with 1, and the folder is just as it was.
"""
import itertools
import os
import resource
import subprocess
from pathlib import Path

COMMAND = [os.environ["PROGRAM"], "--seed", "7", "--level", "easy"]
FILES = ["old", "new", "link-to-old", "link-to-new"]
UNWRITABLE = ["missing/file", "old/file", "folder", "loop", "link-to-missing", "x" * 300, "/dev/full"]


def folder_now():
    return {
        path: (path.lstat().st_ino, path.is_file() and path.read_bytes())
        for path in Path().iterdir()
    }


def check(options, **how):
    before = folder_now()
    for command in [COMMAND, [*COMMAND, "--class", "class.txt"]]:
        ended = subprocess.run([*command, *options], stderr=subprocess.PIPE, **how)
        assert ended.returncode == 1, f"{options} exited with {ended.returncode}"
        assert folder_now() == before, f"{options} changed a file"


def size_limit(size):
    return lambda: resource.setrlimit(resource.RLIMIT_FSIZE, (size, size))


Path("sheets/folder").mkdir(parents=True)
os.chdir("sheets")
Path("class.txt").write_text("Ann\n")
Path("old").write_text("last week's sheet")
Path("large").write_text("last week's set" * 100_000)
Path("loop").symlink_to("loop")
Path("link-to-missing").symlink_to("missing/file")
for target in ["old", "new"]:
    Path(f"link-to-{target}").symlink_to(target)

for good, bad in itertools.product([*FILES, "/dev/null"], UNWRITABLE):
    check(["-o", good, "--key", bad])
    check(["-o", bad, "--key", good])

reader, unread_pipe = os.pipe()
os.close(reader)
for good, stdout in itertools.product(FILES, [unread_pipe, os.open("/dev/full", os.O_WRONLY)]):
    check(["--key", good], stdout=stdout)
    check(["-o", "/dev/stdout", "--key", good], stdout=stdout)
    check(["-o", good, "--key", "/dev/stdout"], stdout=stdout)

# There's room for neither sheet, or for just the map, and never to write the large file again.
subprocess.run([*COMMAND, "-o", "/dev/null", "--key", "key.svg"], check=True)
for good, size in itertools.product(FILES, [1000, Path("key.svg").stat().st_size - 1]):
    check(["-o", good, "--key", "large"], preexec_fn=size_limit(size))
    check(["-o", "large", "--key", good], preexec_fn=size_limit(size))

# A run that fails doesn't undo another's, which saved the same file while it waited on a full pipe.
Path("class.txt").write_text("Ann\n" * 100)
options = ["--class", "class.txt", "-o", "old", "--key", "/dev/stdout"]
with subprocess.Popen([*COMMAND, *options], stdout=subprocess.PIPE) as waiting:
    waiting.stdout.read(1)
    subprocess.run([*COMMAND, "-o", "old", "--key", "key.svg"], check=True)
    saved = Path("old").read_bytes()
assert waiting.returncode == 1 and Path("old").read_bytes() == saved
