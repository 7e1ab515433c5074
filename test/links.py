#!/usr/bin/env python3
"""Starts the built program, $PROGRAM, on ghost files that are links. The fake disk can't show this,
since the program's real limits have a say in which links it follows."""
import os
import subprocess


def tree():
    return sorted((folder, sorted(folders + files)) for folder, folders, files in os.walk("."))


def refusal(path):
    """Returns why the game refuses the file, or None if it goes on to look for a terminal."""
    before = tree()
    run = subprocess.run(
        [os.environ["PROGRAM"], path], input="", capture_output=True, text=True, timeout=20
    )
    assert (run.returncode, run.stdout) == (1, "") and tree() == before, run
    if run.stderr.startswith("baggage: can't use the terminal"):
        return None
    return run.stderr.removeprefix(f'baggage: can\'t read the ghosts: "{path}": ').strip()


os.mkdir("saves")
os.symlink("saves/ghosts.json", "good.json")
os.symlink("missing/ghosts.json", "bad.json")
assert refusal("good.json") is None
assert refusal("bad.json") == "no such file or folder", refusal("bad.json")
