#!/usr/bin/env python3
"""Sends the two sheets to every pair of names, where standard output is one of the files too.

The map always arrives. The program exits with 0 just if the key does, and with 2 if they'd share.
Either sheet can also go down a pipe. A class's two files go the same way, and neither replaces its
list by any name.
"""
import itertools
import os
import subprocess
import tempfile
from pathlib import Path

COMMAND = [os.environ["PROGRAM"], "--seed", "7", "--level", "easy"]
LIST = Path("class.txt").resolve()
CLASS_COMMAND = [*COMMAND, "--class", LIST]

# Each name, and the file that it leads to.
FILES = {
    "printed.svg": "printed.svg",
    "/dev/stdout": "printed.svg",
    "/dev/fd/1": "printed.svg",
    "old.svg": "old.svg",
    "link-to-old.svg": "old.svg",
    "new.svg": "new.svg",
    "./new.svg": "new.svg",
    "link-to-new.svg": "new.svg",
}


def check_pairs(command, its_map, its_key):
    for out, key in itertools.product([None, *FILES], FILES):
        options = [*(["-o", out] if out else []), "--key", key]
        with tempfile.TemporaryDirectory(dir=".") as name:
            folder = Path(name)
            (folder / "old.svg").write_text("last week's sheet")
            for target in ["old.svg", "new.svg"]:
                (folder / f"link-to-{target}").symlink_to(target)
            with open(folder / "printed.svg", "wb") as printed:
                ended = subprocess.run(
                    [*command, *options], cwd=folder, stdout=printed, stderr=subprocess.PIPE
                )

            map_file, key_file = folder / FILES[out or "/dev/stdout"], folder / FILES[key]
            assert ended.returncode == (2 if map_file == key_file else 0), ended
            assert map_file.read_bytes() == its_map, options
            if ended.returncode == 0:
                assert key_file.read_bytes() == its_key, options
            elif out:
                assert b"--out and --key name the same file" in ended.stderr, ended
            else:
                assert b"--key names the file that the map is printed to" in ended.stderr, ended


def check_pipes(command, its_map, its_key):
    piped = subprocess.check_output([*command, "--key", "beside-pipe"])
    assert piped == its_map and Path("beside-pipe").read_bytes() == its_key
    piped = subprocess.check_output([*command, "-o", "beside-pipe", "--key", "/dev/stdout"])
    assert piped == its_key and Path("beside-pipe").read_bytes() == its_map


def check_list_is_kept(name):
    for outputs in [["-o", name, "--key", "keys.html"], ["-o", "maps.html", "--key", name]]:
        with open(LIST, "ab") as printed:
            status = subprocess.run([*CLASS_COMMAND, *outputs], stdout=printed).returncode
        assert status == 2, f"{outputs} exited with {status}"


LIST.write_text("Ann\nBen\n")
for command in [COMMAND, CLASS_COMMAND]:
    subprocess.run([*command, "-o", "map.svg", "--key", "key.svg"], check=True)
    sheets = Path("map.svg").read_bytes(), Path("key.svg").read_bytes()
    check_pairs(command, *sheets)
    check_pipes(command, *sheets)

Path("link.txt").symlink_to(LIST)
Path("folder").mkdir()
for name in ["class.txt", "link.txt", "folder/../class.txt", "/dev/stdout"]:
    check_list_is_kept(name)
with open(LIST, "ab") as printed:
    refused = subprocess.run([*CLASS_COMMAND, "--key", "keys.html"], stdout=printed)
assert refused.returncode == 2
assert LIST.read_text() == "Ann\nBen\n" and not list(Path().glob("*.html"))
