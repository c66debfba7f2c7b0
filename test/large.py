#!/usr/bin/env python3
"""Maps a house that fills the whole sheet, on the largest panel, by typing into $PROGRAM."""
import fcntl
import json
import os
import pty
import struct
import subprocess
import termios
import threading

OUTLETS = int(os.environ.get("OUTLETS", 50))
FLOORS = range(-2, 6)
WALLS = range(-99, 99, 22)


def spot(x, y, floor):
    return {"x": x, "y": y, "floor": floor}


corners = [(x, y, floor) for floor in FLOORS for y in WALLS for x in WALLS]
outlets = [corners[number * 37 % len(corners)] for number in range(OUTLETS)]
sketch = {
    "rooms": [
        {"name": "Room", "outline": dict(floor=floor, left=x, top=y, right=x + 22, bottom=y + 22)}
        for x, y, floor in corners
    ],
    "doors": [spot(x + a, y + b, floor) for x, y, floor in corners for a, b in [(0, 9), (9, 0)]],
    "stairs": [spot(floor, 5, floor) for floor in FLOORS[:-1]],
    "panel": spot(0, 0, 0),
    "outlets": [
        [number, {"at": spot(x + 1 + number // len(corners), y + 1, floor)}]
        for number, (x, y, floor) in enumerate(outlets)
    ],
    "next_outlet": OUTLETS,
}
with open("house.json", "w") as file:
    json.dump({"sketch": sketch, "survey": {"breaker_count": 99}}, file)

keyboard, terminal = pty.openpty()
fcntl.ioctl(terminal, termios.TIOCSWINSZ, struct.pack("4H", 24, 80, 0, 0))
program = subprocess.Popen([os.environ["PROGRAM"], "house.json"], stdin=terminal, stdout=terminal)
os.close(terminal)

screen = b""
while b"Ground floor" not in screen:
    screen += os.read(keyboard, 4096)


def type_keys():
    # Every outlet is dark in the first round and lit in the rest, which takes seven rounds.
    keys = b"2" + b"".join(b"m" + (b" " + lamp) * OUTLETS + b"\r" for lamp in [b"d"] + [b"l"] * 6)
    keys += b" om" + b" d" * OUTLETS + b"\r"  # Their breaker is then checked by itself.
    with open(keyboard, "wb", closefd=False) as typist:
        typist.write(keys + b"q")


threading.Thread(target=type_keys, daemon=True).start()
try:
    while os.read(keyboard, 65536):
        pass
except OSError:
    pass  # On Linux, this is how a read says that the program has closed the terminal.
assert program.wait() == 0

with open("house.json") as file:
    survey = json.load(file)["survey"]
*rounds, lone_check = [set(each["off"]) for each in survey["rounds"]]
(breaker,) = rounds[0].difference(*rounds[1:])
assert lone_check == {breaker}, lone_check
assert all(answers[-1]["round"] == len(rounds) for _, answers in survey["answers"])
page = subprocess.check_output([os.environ["PROGRAM"], "house.json", "--print"], text=True)
assert f"Mapped: {OUTLETS} of {OUTLETS} outlets." in page, page[:500]
first_row = next(line for line in page.splitlines() if "Room: A," in line)
assert f"│ {breaker:2} │" in first_row and page.count("no outlet found") == 98, first_row
