#!/usr/bin/env python3
"""Plays a whole shift of the built program, $PROGRAM, on a very large terminal, with a ghost file
that steers and presses g on every tick. Checks that it keeps time, and saves the new ghost.
First it checks that the program refuses a missing folder, under its real limits."""
import fcntl
import json
import os
import pty
import select
import struct
import subprocess
import termios
import time

refused = subprocess.run(
    [os.environ["PROGRAM"], "saves/ghosts.json"], capture_output=True, text=True, timeout=20
)
assert (refused.returncode, refused.stdout) == (1, "") and not os.path.exists("saves"), refused
assert '"saves/ghosts.json": no such file or folder' in refused.stderr, refused

presses = [{"tick": tick, "command": ["left", "right"][tick % 2]} for tick in range(6300)]
presses = [each for press in presses for each in (press, {**press, "command": "pick_up"})]
busy_ghosts = [{"cart_count": count, "presses": presses} for count in (2, 3, 4)]
busy_ghosts.append({"shift": "red_eye", "presses": presses})
with open("ghosts.json", "w") as file:
    json.dump({"ghosts": busy_ghosts}, file)

keyboard, terminal = pty.openpty()
fcntl.ioctl(terminal, termios.TIOCSWINSZ, struct.pack("4H", 70, 270, 0, 0))
program = subprocess.Popen([os.environ["PROGRAM"], "ghosts.json"], stdin=terminal, stdout=terminal)
os.close(terminal)


def wait_for(text, seconds):
    deadline, output = time.monotonic() + seconds, b""
    while text not in output:
        assert time.monotonic() < deadline, f"it didn't show {text}"
        if select.select([keyboard], [], [], 1)[0]:
            output = output[-100:] + os.read(keyboard, 65536)


try:
    wait_for(b"no deliveries", 20)

    # Start the first shift, brake, and wait for its flight to close. That takes 45 seconds.
    started = time.monotonic()
    os.write(keyboard, b"1\x1b[A ")
    wait_for(b"End of shift", 90)
    assert time.monotonic() - started > 44

    os.write(keyboard, b"q")
    try:
        while os.read(keyboard, 65536):
            pass
    except OSError:
        pass  # On Linux, this is how a read says that the program has closed the terminal.
    assert program.wait() == 0
finally:
    program.kill()

with open("ghosts.json") as file:
    ghosts = json.load(file)["ghosts"]
new_presses = [{"tick": 0, "command": "gear_up"}, {"tick": 0, "command": "brake"}]
untouched = {"delivered": 0, "spilled": 0, "aboard": 12}
runs = busy_ghosts + [{"cart_count": 1, "presses": new_presses}]
assert ghosts == [{**run, "result": [untouched] * run.get("cart_count", 4)} for run in runs], ghosts[4:]
