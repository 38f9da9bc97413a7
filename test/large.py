#!/usr/bin/env python3
"""Runs the built program on a font with as many glyphs as OpenType allows.

1,000 of them are in spacing groups, which make a million pairs, and the samples have 100,000 words.
"""
import os
import random
import re
import subprocess

GLYPHS = [chr(0x20000 + number) for number in range(65_534)]
SPACED = GLYPHS[:1000]


def write_build(version, group_size, tightening):
    """Every ten glyphs are spaced alike, so groups of 10 and of 5 give the same pairs."""
    starts = range(0, len(SPACED), group_size)
    kerning = [
        f"{side} @g{start} = {' '.join(SPACED[start:start + group_size])}"
        for side in ("left", "right")
        for start in starts
    ]
    kerning += [
        f"@g{left} @g{right} {-1 - (left // 10 * 7 + right // 10) % 50 - tightening}"
        for left in starts
        for right in starts
    ]
    chance = random.Random(1)
    words = ["".join(chance.choices(SPACED, k=chance.randint(1, 9))) for _ in range(100_000)]
    files = {
        "font": ["name Large", f"version {version}", "units-per-em 1000"],
        "widths": ["space 250"] + [f"{glyph} {400 + ord(glyph) % 200}" for glyph in GLYPHS],
        "ligatures": [],
        "kerning": kerning,
        "samples": ["== Long | 10pt | 100mm", " ".join(words)],
    }
    os.mkdir(version)
    for name, lines in files.items():
        with open(f"{version}/{name}.txt", "w", encoding="utf-8") as file:
            file.write("\n".join(lines))


def expect(arguments, exit_code, first_line):
    run = subprocess.run([os.environ["PROGRAM"], *arguments], capture_output=True, encoding="utf-8")
    outcome = (run.returncode, run.stdout.partition("\n")[0])
    assert outcome == (exit_code, first_line), (arguments, outcome, run.stderr)
    return run.stdout


def count_pairs(notes):
    sides = re.findall(r"^  spacing of (.+) before (.+): ", notes, re.MULTILINE)
    return sum(len(lefts.split()) * len(rights.split()) for lefts, rights in sides)


write_build("1", group_size=10, tightening=0)
write_build("2", group_size=5, tightening=0)
write_build("3", group_size=10, tightening=3)
expect(["ship", "1", "--first"], 0, "Large 1: the first release")
expect(["check", "2"], 0, "Large 2 is a fix: no measurement has changed since 1.")
expect(["ship", "2"], 0, "Large 2: a fix")
expect(
    ["check", "3"],
    1,
    "Large 3 is a breaking change: it respaces 1,000,000 pairs, and reflows 1 sample.",
)
for tolerance, pairs in [("2", 1_000_000), ("3", 0)]:
    notes = expect(["notes", "3", "--omit-spacing", tolerance], 0, "Large 3: a breaking change")
    assert count_pairs(notes) == pairs, tolerance
expect(["ship", "3", "--breaking"], 0, "Large 3: a breaking change")

# The long sample is dropped, but it was shipped, and so it's still set.
with open("2/samples.txt", "w", encoding="utf-8") as file:
    file.write(f"== Short | 10pt | 100mm\n{GLYPHS[0]}")
expect(
    ["check", "2"],
    1,
    "Large 2 is a breaking change: it respaces 1,000,000 pairs, and reflows 1 sample.",
)

# Each of 1,000 new ligatures loses the spacing of its letters beside 1,000 glyphs, on both sides.
write_build("4", group_size=10, tightening=3)
with open("4/ligatures.txt", "w", encoding="utf-8") as file:
    file.write("\n".join(f"{glyph}_{GLYPHS[-1]}_{glyph} 900" for glyph in SPACED))
report = expect(
    ["check", "4"], 0, "Large 4 is an addition: it adds 1,000 glyphs, and reflows no sample."
)
assert count_pairs(report) == 2_000_000

# Another font's first release has every saved one to look through.
with open("4/font.txt", "w", encoding="utf-8") as file:
    file.write("name Other\nversion 1\nunits-per-em 1000")
expect(["ship", "4", "--first"], 0, "Other 1: the first release")
