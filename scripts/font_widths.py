#!/usr/bin/env python3
"""Prints src/dejavu_sans.stet, from the fonts that are installed."""

import math
import struct
import subprocess
import textwrap
from pathlib import Path

LISTED = 0x500  # This takes in Latin, Greek and Cyrillic.


def widths(font_name):
    """Returns the width of each listed character, and the greatest of any, in hundredths of an em."""
    data = Path(subprocess.check_output(["fc-match", "-f%{file}", font_name], text=True)).read_bytes()

    def numbers(at, count, kind="H"):
        return struct.unpack_from(f">{count}{kind}", data, at)

    entries = range(12, 12 + 16 * numbers(4, 1)[0], 16)
    table = {data[at : at + 4].decode(): numbers(at + 8, 1, "I")[0] for at in entries}
    [em], [metrics] = numbers(table["head"] + 18, 1), numbers(table["hhea"] + 34, 1)
    advances = numbers(table["hmtx"], 2 * metrics)[::2]

    # Kerning spreads a few pairs apart, such as AA, so each glyph allows for its widest pair.
    spread, kerning = [0] * metrics, table["kern"] + 18
    for at in range(kerning, kerning + 6 * numbers(table["kern"] + 10, 1)[0], 6):
        [left], [gap] = numbers(at, 1), numbers(at + 4, 1, "h")
        spread[left] = max(spread[left], gap)
    room = [math.ceil((advance + gap) * 100 / em) for advance, gap in zip(advances, spread)]

    # The last character map is the one for all of Unicode.
    cmap = table["cmap"] + numbers(table["cmap"] + 8 * numbers(table["cmap"] + 2, 1)[0], 1, "I")[0]
    assert numbers(cmap, 1) == (12,)
    listed = [max(room)] * LISTED
    for at in range(numbers(cmap + 12, 1, "I")[0]):
        first, last, glyph = numbers(cmap + 16 + 12 * at, 3, "I")
        for code in range(first, min(last + 1, LISTED)):
            listed[code] = room[glyph + code - first]
    return listed, max(room)


print("// The widths of DejaVu Sans's characters by code point, in hundredths of an em, rounded up. One")
print("// that the font lacks counts as its widest. scripts/font_widths.py writes this file.")
for weight, font_name in [("regular", "DejaVu Sans"), ("bold", "DejaVu Sans:bold")]:
    listed, widest = widths(font_name)
    rows = textwrap.fill(" ".join(f"{width}," for width in listed), 100, initial_indent="  ", subsequent_indent="  ")
    print(f"\npub const widest_{weight} = {widest}\n\npub const {weight}: List<u8> = [\n{rows}\n]")
