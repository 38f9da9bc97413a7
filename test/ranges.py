#!/usr/bin/env python3
"""Runs the built program on ranges of up to a hundred million columns, with every pair respaced."""
import os
import random
import string
import subprocess

GLYPHS = [*string.ascii_lowercase, "space"]


def write_build(folder, version, units_per_em, columns, word_count):
    """The samples are paragraphs of 100 words, and each version has spacing of its own."""
    text, spacing = random.Random(0), random.Random(version)
    words = ["".join(text.choices(GLYPHS[:-1], k=text.randint(1, 9))) for _ in range(word_count)]
    files = {
        "font": [f"name {folder}", f"version {version}", f"units-per-em {units_per_em}"],
        "widths": [f"{glyph} {300 + 13 * at}" for at, glyph in enumerate(GLYPHS)],
        "ligatures": [],
        "kerning": [f"{a} {b} {spacing.randint(-40, 20)}" for a in GLYPHS for b in GLYPHS],
        "samples": [f"== Long | 10pt | {columns}"]
        + [" ".join(words[at:at + 100]) + "\n" for at in range(0, word_count, 100)],
    }
    os.makedirs(folder, exist_ok=True)
    for name, lines in files.items():
        with open(f"{folder}/{name}.txt", "w", encoding="utf-8") as file:
            file.write("\n".join(lines))


def run(arguments, exit_code, seconds):
    done = subprocess.run(
        [os.environ["PROGRAM"], *arguments], capture_output=True, encoding="utf-8", timeout=seconds
    )
    assert done.returncode == exit_code, (arguments, done.returncode, done.stderr)
    return done.stdout


def check(folder, columns, column_count, word_count, units_per_em, seconds):
    """Returns the size of the saved release."""
    write_build(folder, 1, 1000, columns, word_count)
    run(["ship", folder, "--first"], 0, seconds)
    write_build(folder, 2, units_per_em, columns, word_count)
    report = run(["check", folder], 1, seconds)
    assert report.partition("\n")[0].endswith("and reflows 1 sample."), report[:200]
    assert f'"Long", 10pt in {columns}, moves in ' in report
    assert f" of {column_count:,} columns\n" in report
    return os.path.getsize(f"releases/{folder}/0001.json")


# The time limits are about twenty times what's needed, to allow for a busy machine.
usual = check("usual", "60mm..120mm", 6_001, 5_000, 1000, seconds=5)
widest = check("widest", "0.01pt..1000000pt", 100_000_000, 5_000, 1000, seconds=10)
assert abs(widest - usual) < 20, (usual, widest)
check("redrawn", "0.01pt..1000000pt", 100_000_000, 5_000, 1001, seconds=10)
check("longest", "0.01pt..1000000pt", 100_000_000, 100_000, 1000, seconds=100)
