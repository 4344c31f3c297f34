#!/usr/bin/env python3
"""Exports 20,000 parts of one group, in eight formats, and checks each value as a fraction.

Then it exports them with --decimals, which may only add zeros to the sizes.
"""
import csv
import json
import os
import random
import re
import subprocess
import sys
from fractions import Fraction

PARTS = 20_000
EXAMPLES = int(sys.argv[1]) if len(sys.argv) > 1 else 120
MILLIMETERS = {"": 1, "mm": 1, "cm": 10, "m": 1000}
NAMES = ["BOLT", "HEX SCREW", "PIN", "STUD", "ROD", "TUBE", "SPACER", "SHAFT", "DOWEL", "RIVET"]
MATERIALS = ["STEEL", "STAINLESS STEEL", "BRASS", "A2", "PA66", "CAST IRON", "ALU"]

# Each format comes with the units that its length may have.
FORMATS = [
    ("{name} M{diameter}x{length} {material}", [""]),
    ("DIN 933 {name} M{diameter}x{length} {material} ZN", [""]),
    ("{name} D={diameter} L={length} {material}", ["", "mm", "cm", "m"]),
    ("{material} {name} L={length} D={diameter}", ["", "mm", "cm", "m"]),
    ("{name} Ø{diameter} x {length} ({material})", ["mm", "cm", "m"]),
    ("{name}, {material}, DIA {diameter}, LG {length}", ["mm", "cm"]),
    ("{name} {length} LONG OD {diameter} {material} PACK OF 10", ["mm", "m"]),
    ("{name}/{material}/D{diameter}/L{length}", [""]),
]

rng = random.Random(1)


def numeral(largest):
    return f"{rng.randint(1, largest)}{rng.choice(['', '', ',5', ',07', '.1', ',3125'])}"


def exact(text):
    return Fraction(text.replace(",", "."))


def make_part():
    """Returns a description, and the true value and the saved pick for each field."""
    form, units = rng.choice(FORMATS)
    diameter, length, unit = numeral(40), numeral(300), rng.choice(units)
    words = {"diameter": diameter, "length": length + unit, "material": rng.choice(MATERIALS)}
    name = rng.choice(NAMES)
    picks = {}
    for field, word in words.items():
        start = len(form[: form.index("{" + field)].format(name=name, **words).encode())
        picks[field] = {"start": start, "end": start + len(word)}

    picks["diameter"]["unit"] = "mm"
    picks["length"]["unit"] = unit or "mm"
    values = {**words, "diameter": exact(diameter), "length": exact(length) * MILLIMETERS[unit]}
    return form.format(name=name, **words), values, picks


parts = [make_part() for _ in range(PARTS)]
with open("parts.csv", "w", newline="", encoding="utf-8") as file:
    csv.writer(file).writerows([("id", "description"), *enumerate(part[0] for part in parts)])

answers = [
    {"group": "", "description": description, "field": field, "pick": pick}
    for description, _, picks in parts[:EXAMPLES]
    for field, pick in picks.items()
]
with open("answers.json", "w", encoding="utf-8") as file:
    json.dump({"answers": answers}, file)


def export(*options):
    subprocess.run([os.environ["PROGRAM"], "parts.csv", "--export", *options], check=True)
    with open("filled.csv", newline="", encoding="utf-8") as file:
        return list(csv.DictReader(file))


def padded(cell, places):
    whole, _, fraction = cell.partition(".")
    return f"{whole}.{fraction.ljust(places, '0')}" if cell else ""


def words_beside(description, material):
    """Returns the word just before the material and the one just after it, each with its side."""
    before, _, after = description.partition(material)
    found = {"before": re.search(r"([A-Z]+)\W*$", before), "after": re.match(r"\W*([A-Z]+)", after)}
    return {(side, word[1]) for side, word in found.items() if word}


familiar = set()
for description, values, _ in parts[:EXAMPLES]:
    familiar |= words_beside(description, values["material"])

rows = export()
assert len(rows) == PARTS
for_review = 0
for row, (description, values, _) in zip(rows, parts):
    assert row["description"] == description
    for field, value in values.items():
        cell = row[field if field == "material" else f"{field}_mm"]
        if field == "material" and not words_beside(description, value) <= familiar:
            assert (cell, row["material_status"]) == ("", "review"), row
        elif row[f"{field}_status"] == "review":
            assert cell == "", row
            for_review += 1
        else:
            assert (cell if field == "material" else exact(cell)) == value, row
            assert row[f"{field}_pattern"], row

assert for_review < 3 * PARTS // 20, for_review

# Some of the sizes have four decimals, which they have to keep.
for places in [2, 6]:
    padded_rows = export("--decimals", str(places))
    assert len(padded_rows) == PARTS
    for row, padded_row in zip(rows, padded_rows):
        sizes = {name: padded(row[name], places) for name in ["diameter_mm", "length_mm"]}
        assert padded_row == {**row, **sizes}, padded_row
