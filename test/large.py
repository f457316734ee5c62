#!/usr/bin/env python3
"""Opens a very large district in the built program, changes it, exports it and reads it back."""
import fcntl
import json
import os
import pty
import re
import select
import struct
import subprocess
import termios
import time

NEIGHBORHOODS, SCHOOLS, SCENARIOS, YEARS = 1000, 200, 10, range(2007, 2027)
GRADES = {"first": 0, "last": 12}
UP, DOWN, RIGHT, END = "\x1b[A", "\x1b[B", "\x1b[C", "\x1b[F"


def make_plan():
    """Every grade of every neighborhood has 20 pupils, which just fills every school."""
    history = {"by_year": [[year, [20] * 13] for year in YEARS]}
    zones = [
        {"assignments": [{"from": 2027, "grades": GRADES, "school": at % SCHOOLS}]}
        for at in range(NEIGHBORHOODS)
    ]
    return {
        "district": {
            "period": {"first": YEARS[0], "last": YEARS[-1]},
            "neighborhoods": [{"name": f"N{at}", "history": history} for at in range(NEIGHBORHOODS)],
            "schools": [{"name": f"S{at}", "grades": GRADES, "rooms": 52} for at in range(SCHOOLS)],
        },
        "scenarios": [
            {"name": f"Plan {at}", "outlooks": [{}] * NEIGHBORHOODS, "zones": zones}
            for at in range(SCENARIOS)
        ],
    }


output = bytearray()


def screen():
    """Replays the output, of whose escape codes only cursor moves matter here."""
    lines, row, column = [[" "] * 101 for _ in range(25)], 0, 0
    tokens = r"\x1b\[(\d+);(\d+)H|\x1b\[[^a-zA-Z]*[a-zA-Z]|([^\x1b])"
    for to_row, to_column, char in re.findall(tokens, output.decode(errors="ignore")):
        if to_row:
            row, column = int(to_row), int(to_column)
        elif char:
            lines[row][min(column, 100)] = char
            column += 1
    return "\n".join("".join(line) for line in lines)


def press(terminal, keys, expected):
    """Types the keys, and waits for the screen to show the text."""
    start = time.monotonic()
    os.write(terminal, keys.encode())
    while expected not in screen():
        assert select.select([terminal], [], [], 30)[0], f"no {expected!r} in {screen()}"
        output.extend(os.read(terminal, 1 << 16))
    print(f"{keys!r}: {time.monotonic() - start:.2f} s")


with open("plan.json", "w") as file:
    json.dump(make_plan(), file)

terminal, its_end = pty.openpty()
fcntl.ioctl(its_end, termios.TIOCSWINSZ, struct.pack("HHHH", 24, 100, 0, 0))
program = subprocess.Popen(
    [os.environ["PROGRAM"], "plan.json"], stdin=its_end, stdout=its_end, start_new_session=True
)
try:
    press(terminal, "", "No school runs short through 2036.")
    press(terminal, "z", "of 1000")
    press(terminal, "\r", "N0 K-12, from 2027")
    press(terminal, f"{DOWN}\r", "First short in 2027: S1 by 13 rooms.")
    press(terminal, f"{DOWN * 2}{RIGHT * 2}\r{DOWN}\r", "Pupils moved")
    press(terminal, "f", "by their grades in 2029?")
    press(terminal, f"{END}\r", "K at S3, 1-12 at S2")
    press(terminal, "<", "In 2028: K at S3, 1-12 at S2")
    press(terminal, ">", "In 2029: K at S3, 1-12 at S2")
    press(terminal, "e", "Exported to")
    press(terminal, "h" + "0\t" * len(YEARS), "Nobody enters grade 1 in N2 in 2027.")
    press(terminal, f"p{DOWN}300\td{DOWN}2027{UP}", "Homes for N2 in Plan 0 are now taken as built")
    os.write(terminal, b"q")

    # It can't end while the terminal's buffer is full.
    deadline = time.monotonic() + 30
    while program.poll() is None and time.monotonic() < deadline:
        if select.select([terminal], [], [], 0.1)[0]:
            os.read(terminal, 1 << 16)
    assert program.returncode == 0
finally:
    program.kill()

with open("plan.json") as file:
    scenarios = json.load(file)["scenarios"]
assert [each["zones"][0]["assignments"][-1]["school"] for each in scenarios[:2]] == [1, 0]
assert scenarios[0]["zones"][2]["assignments"][-1]["lowest_staying"] == 1

with open("exports/Plan-0.html") as file:
    report = file.read()
assert "S1 by 13 rooms" in report and "N2 in 2036: K-7 at S3, 8-12 at S2" in report
assert f"<td class='total'>{NEIGHBORHOODS * 13 * 20}</td>" * 10 in report
