#!/usr/bin/env python3
"""Starts the built program, $PROGRAM, on ghost files that are links. The fake disk can't show this,
since the program's real limits have a say in which links it follows."""
import fcntl
import os
import pty
import select
import struct
import subprocess
import termios
import time


def tree():
    return sorted((folder, sorted(folders + files)) for folder, folders, files in os.walk("."))


def refusal(path):
    """Returns why the game refuses the file, or None if it goes on to look for a terminal."""
    before = tree()
    run = subprocess.run(
        [os.environ["PROGRAM"], path], input="", capture_output=True, text=True, timeout=20
    )
    assert (run.returncode, run.stdout) == (1, "") and tree() == before, run
    if run.stderr.startswith("baggage: can't use the terminal"):
        return None
    return run.stderr.removeprefix(f'baggage: can\'t read the ghosts: "{path}": ').strip()


os.mkdir("saves")
os.symlink("saves/ghosts.json", "good.json")
os.symlink("missing/ghosts.json", "bad.json")
assert refusal("good.json") is None
assert refusal("bad.json") == "no such file or folder", refusal("bad.json")

# However a path leads to a new file, the game starts just if the system could make that file. If
# not, it says that something is missing, since nothing here is forbidden.
os.symlink("saves", "to_saves")
os.symlink("gone", "to_gone")
folders = [".", "saves", "to_saves", "gone", "saves/gone", "gone/old", "gone/..", "to_gone"]
targets = [f"{folder}/new.json" for folder in folders] + ["gone/", "saves/gone/"]
for i, target in enumerate(targets):
    os.symlink(target, f"relative{i}")
    os.symlink(f"{os.getcwd()}/{target}", f"absolute{i}")
    os.symlink(f"../relative{i}", f"saves/chained{i}")
    for path in (target, f"relative{i}", f"absolute{i}", f"saves/chained{i}"):
        reason = refusal(path)
        try:
            open(path, "w").close()
        except OSError:
            assert reason == "no such file or folder", (path, target, reason)
        else:
            os.remove(os.path.realpath(path))
            assert reason is None, (path, target, reason)

# A save gives the same reason, if the folder goes during a shift. Learner's lasts 45 seconds.
os.mkdir("missing")
keyboard, terminal = pty.openpty()
fcntl.ioctl(terminal, termios.TIOCSWINSZ, struct.pack("4H", 24, 80, 0, 0))
program = subprocess.Popen(
    [os.environ["PROGRAM"], "bad.json"], stdin=terminal, stdout=terminal, stderr=subprocess.PIPE
)


def wait_for(text, seconds):
    deadline, output = time.monotonic() + seconds, b""
    while text not in output:
        assert time.monotonic() < deadline, f"it didn't show {text}"
        if select.select([keyboard], [], [], 1)[0]:
            output = output[-100:] + os.read(keyboard, 65536)


try:
    wait_for(b"Learner", 20)
    os.rmdir("missing")
    os.write(keyboard, b"1\x1b[A ")
    wait_for(b"couldn't be saved", 90)
    os.write(keyboard, b"q")
    wait_for(b"\x1b[?1049l", 20)  # It has left the full screen.
    _, errors = program.communicate(timeout=20)
finally:
    program.kill()

expected = b'baggage: can\'t save the ghosts: "bad.json": no such file or folder\n'
assert (program.returncode, errors) == (1, expected), errors
