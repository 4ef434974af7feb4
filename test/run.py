#!/usr/bin/env python3
"""Runs each feature of the built program, $PROGRAM, on a state-sized network and a pseudo-terminal.

It's one session, since the network is slow to load. Each step, listed at the end, goes on from the
screen that the last one left. `network` is what the file should hold between steps.
"""
import copy
import fcntl
import json
import os
import pty
import re
import select
import struct
import subprocess
import termios
import time

SEGMENTS, PERMITS, LEGS = 50_000, 20_000, 30
SPLIT = 25_000
END_OF_FRAME, LEAVE_FULL_SCREEN = b"\x1b[?2026l", b"\x1b[?1049l"


def road(number):
    return f"Road {number:05}"


def permit(number):
    """Runs along the one long road, and against the mileposts if its number is odd."""
    first = number * 2
    route = [road(leg) for leg in range(first, first + LEGS)]
    ends = [f"J{first}", f"J{first + LEGS}"]
    if number % 2:
        route.reverse()
        ends.reverse()
    return {"name": f"P-{number:05}", "weight_lb": 90_000, "height_in": 170,
            "from": ends[0], "to": ends[1], "route": route, "flags": []}


network = {
    "segments": [{"name": road(n), "from": f"J{n}", "to": f"J{n + 1}", "start": 0, "end": 10}
                 for n in range(SEGMENTS)],
    "bridges": [{"name": f"Bridge {n}", "segment": road(n), "milepost": 5,
                 "max_weight_lb": 100_000, "max_height_in": 190} for n in range(SEGMENTS)],
    "permits": [permit(n) for n in range(PERMITS)],
}


def write_file(text):
    """Replaces the file, as another clerk would."""
    with open("roads.json", "w") as file:
        file.write(text)


def saved():
    with open("roads.json") as file:
        return json.load(file)


write_file(json.dumps(network))
keyboard, terminal = pty.openpty()
fcntl.ioctl(terminal, termios.TIOCSWINSZ, struct.pack("4H", 24, 80, 0, 0))
modes = termios.tcgetattr(terminal)
program = subprocess.Popen([os.environ["PROGRAM"], "roads.json"], stdin=terminal, stdout=terminal)
cells = {}


def screen_after(drawn):
    """Applies whole frames to the screen, and returns its text. Only what has changed is sent."""
    row = column = 1
    for numbers, command, char in re.findall(r"\x1b\[([\d;?]*)([A-Za-z])|(.)", drawn.decode()):
        if char:
            cells[row, column] = char
            column += 1
        elif command == "H":
            row, column = map(int, (numbers or "1;1").split(";"))
        elif command == "K":
            cells.update({(row, at): " " for at in range(1, 81)})
    return "\n".join("".join(cells.get((y, x), " ") for x in range(1, 81)) for y in range(1, 25))


def press(keys, expected, seconds=None):
    """Types the keys, and reads frames until one of them leaves the text on the screen."""
    started, drawn, screen = time.monotonic(), b"", ""
    os.write(keyboard, keys.encode())
    while expected not in screen:
        assert select.select([keyboard], [], [], 30)[0], f"it didn't show {expected!r}:\n{screen}"
        drawn += os.read(keyboard, 65536)
        if drawn.endswith(END_OF_FRAME):
            drawn, screen = b"", screen_after(drawn)
    taken = time.monotonic() - started
    print(f"{keys[:50]!r}: {taken:.2f} s")
    assert seconds is None or taken < seconds
    return screen


def open_and_find():
    press("", road(0))
    press("\x1b[B" * 100, f"╭ {road(100)}", seconds=2)
    press(f"/{SPLIT}\r", f"Bridge {SPLIT}")


def try_to_split_while_the_file_is_missing():
    os.rename("roads.json", "aside.json")
    press("s5\r", "the file is missing")
    assert "roads.json" not in os.listdir()


def split_after_a_conflict():
    # The file comes back without its first bridge, and with a segment in front of all the others.
    del network["bridges"][0]
    network["segments"].insert(0, {"name": "Spur", "from": "A", "to": "B", "start": 0, "end": 1})
    write_file(json.dumps(network))
    press("\r", "without your last change")
    press("\x1b", "Earlier half")
    press("\r", "15 permits to review")

    earlier, later, junction = (f"{road(SPLIT)} {end}" for end in ["(1)", "(2)", "MP 5"])
    whole = network["segments"][SPLIT + 1]
    network["segments"].append({**whole, "name": later, "from": junction, "start": 5})
    whole.update({"name": earlier, "to": junction, "end": 5})
    network["bridges"][SPLIT - 1]["segment"] = later
    crossing = [entry for entry in network["permits"] if road(SPLIT) in entry["route"]]
    for entry in crossing:
        at = entry["route"].index(road(SPLIT))
        is_reversed = int(entry["name"][2:]) % 2
        entry["route"][at:at + 1] = [later, earlier] if is_reversed else [earlier, later]
        entry["flags"] = [{"segment": road(SPLIT), "milepost": 5}]
    assert len(crossing) == 15 and saved() == network


def clear_the_first_flag():
    press("n", "Flagged:")
    press("c", "Cleared")
    next(entry for entry in network["permits"] if entry["flags"])["flags"] = []
    assert saved() == network


def route_along_the_whole_road_and_round_a_bridge():
    press(f"aLong haul\t95000\t14'\tJ0\t\tJ{SEGMENTS}", f"J{SEGMENTS}")
    press("\x12", f"{SEGMENTS + 1}. {road(SEGMENTS - 1)}", seconds=1)
    press("\r", "Added Long haul.")
    press("1aBypass\tJ1\tJ2\t0\t11\r", "Added Bypass.")
    press("2/Bridge 1\re\t\t\t\x1590000\r", "1 permit is over its limit.")
    press("o", "Over the limit of 1 bridge")
    press("r", "500001 miles, was 500000", seconds=1)
    press("y", "Rerouted Long haul.")
    assert saved()["permits"][-1]["route"][:3] == [road(0), "Bypass", road(2)]

    assert "P-00000" in press("uuuu", "Undone: Added Long haul.")
    assert saved() == network


def rename_and_join_a_junction():
    press("1jDepot\x1b[Z\x15J32\r", "Renamed J32 to Depot.", seconds=1)
    press("jJ40000\x1b[Z\x15Depot\r", "Joined Depot to J40000.", seconds=1)
    joined = copy.deepcopy(network)
    for entry in joined["segments"] + joined["permits"]:
        for end in "from", "to":
            if entry[end] == "J32":
                entry[end] = "J40000"
    assert saved() == joined

    press("u", "Undone: Joined", seconds=1)
    press("u", "Undone: Renamed", seconds=1)
    assert saved() == network


def move_a_bridge_and_undo_into_a_conflict():
    moved = f"Moved Bridge 1 from {road(1)} to {road(2)}."
    press(f"2/Bridge 1\re\t{road(2)}\r", moved)
    write_file(json.dumps(network))
    assert moved in press("u", "Your undo wasn't made")
    press("\x1b", "q quit")


def add_a_segment_at_a_junction_that_was_renamed():
    press("1aLink\tJ0\tMine\t0\t7.125", "7.125")
    network["segments"][1]["from"] = network["permits"][0]["from"] = "Border"
    write_file(json.dumps(network))
    press("\r", "J0 was added, renamed or removed")
    press("\x1b", "q quit")


def add_a_permit_over_bridges_that_were_lowered():
    press(f"3aLong haul\t95000\t14'\tBorder\t\tJ{SEGMENTS}\x12", f"{SEGMENTS + 1}. ")
    for bridge in network["bridges"]:
        bridge["max_weight_lb"] = 90_000
    write_file(json.dumps(network))
    press("\r", f"is over the limit of {len(network['bridges']):,} bridges")
    press("\x1b", "Enter adds it")
    press("\x1b", "q quit")


def quit_and_give_back_the_terminal():
    os.write(keyboard, b"q")
    assert program.wait(30) == 0 and termios.tcgetattr(terminal) == modes
    assert select.select([keyboard], [], [], 30)[0] and LEAVE_FULL_SCREEN in os.read(keyboard, 65536)
    assert saved() == network


try:
    open_and_find()
    try_to_split_while_the_file_is_missing()
    split_after_a_conflict()
    clear_the_first_flag()
    route_along_the_whole_road_and_round_a_bridge()
    rename_and_join_a_junction()
    move_a_bridge_and_undo_into_a_conflict()
    add_a_segment_at_a_junction_that_was_renamed()
    add_a_permit_over_bridges_that_were_lowered()
    quit_and_give_back_the_terminal()
finally:
    program.kill()
