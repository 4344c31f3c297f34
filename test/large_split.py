#!/usr/bin/env python3
"""Opens g and splits a group of 20,000 parts on a terminal, each within two seconds of CPU time."""
import csv
import fcntl
import json
import os
import pty
import random
import re
import select
import struct
import subprocess
import sys
import termios

PARTS = 20_000
EXAMPLES = int(sys.argv[1]) if len(sys.argv) > 1 else 50
MATERIALS = ["STEEL", "STAINLESS STEEL", "BRASS", "A2", "PA66", "CAST IRON", "ALU"]
FORMATS = [
    "{name} M{diameter}x{length} {material} {notes}",
    "DIN 933 {name} M{diameter}x{length} {material} ZN {notes}",
    "{notes} {name} D={diameter} L={length} {material}",
    "{material} {name} {notes} L={length} D={diameter}",
]

rng = random.Random(1)

# Each word divides the examples in its own way, and so has to be tried by itself.
WORDS = ["".join(rng.choices("BCDFGHJKPQRSVW", k=6)) for _ in range(300)]


def make_part():
    """Returns a description, its true length and the saved pick for each field."""
    name = rng.choice(["HEX NUT", "COUPLING NUT", "BOLT", "STUD"])
    is_pitch = name == "HEX NUT"
    form = FORMATS[0] if "NUT" in name else rng.choice(FORMATS)
    notes = " ".join(rng.sample(WORDS, 6))
    words = {
        "diameter": str(rng.randint(3, 40)),
        "length": rng.choice(["1", "1,5"]) if is_pitch else str(rng.randint(41, 300)),
        "material": rng.choice(MATERIALS),
    }

    picks = {}
    for field, word in words.items():
        start = len(form[: form.index("{" + field)].format(name=name, notes=notes, **words))
        unit = None if field == "material" else "mm"
        picks[field] = {"start": start, "end": start + len(word), "unit": unit}

    if is_pitch:
        picks["length"] = None
    return form.format(name=name, notes=notes, **words), "" if is_pitch else words["length"], picks


parts = [make_part() for _ in range(PARTS)]
with open("split.csv", "w", newline="", encoding="utf-8") as file:
    csv.writer(file).writerows([("id", "description"), *enumerate(part[0] for part in parts)])

answers = [
    {"group": "", "description": description, "field": field, "pick": pick}
    for description, _, picks in parts[:EXAMPLES]
    for field, pick in picks.items()
]
with open("split.json", "w", encoding="utf-8") as file:
    json.dump({"answers": answers}, file)

terminal, its_end = pty.openpty()
fcntl.ioctl(its_end, termios.TIOCSWINSZ, struct.pack("HHHH", 24, 80, 0, 0))
command = [os.environ["PROGRAM"], "split.csv", "--answers", "split.json", "--out", "split-out.csv"]
program = subprocess.Popen(command, stdin=its_end, stdout=its_end, env={"TERM": "xterm"})


def cpu_seconds():
    """Unlike the clock, this doesn't depend on what else the machine is doing."""
    with open(f"/proc/{program.pid}/stat", encoding="utf-8") as file:
        fields = file.read().rpartition(")")[2].split()
    return (int(fields[11]) + int(fields[12])) / os.sysconf("SC_CLK_TCK")


def press(keys, expected):
    """Waits for the text to be drawn, and returns how long that took."""
    before, drawn = cpu_seconds(), b""
    os.write(terminal, keys)

    # The cursor may jump over a space.
    while expected.encode() not in re.sub(rb"(\x1b\[[0-9;?]*[a-zA-Z]| )+", b" ", drawn):
        assert select.select([terminal], [], [], 50)[0], (expected, drawn)
        drawn += os.read(terminal, 1 << 16)
    return cpu_seconds() - before


try:
    press(b"", "splits the group")
    opening = press(b"g", "leaves no field")
    nuts = len({description for description, length, _ in parts if not length})
    splitting = press(b"\r", f"Moved {nuts:,} parts to hex.")
    press(b"e", "Exported")
finally:
    program.kill()
    program.wait()

print(f"g took {opening:.2f} s, and the split {splitting:.2f} s")
assert opening <= 2 and splitting <= 2

with open("split-out.csv", newline="", encoding="utf-8") as file:
    rows = list(csv.DictReader(file))

assert len(rows) == PARTS
for row, (_, length, _) in zip(rows, parts):
    assert row["pattern_group"] == ("" if length else "hex"), row
    assert row["length_mm"] == ("" if row["length_status"] == "review" else length), row

assert sum(row["length_status"] == "filled" for row in rows) > PARTS // 2
