#!/usr/bin/env python3
"""No cursor shows through "Adeyemi ahead" or "Varga ahead". Page tests can't read pixels, so this
compares pictures of the labels with the cursors over them, and with the cursors far away."""
import re
import struct
import subprocess
import zlib

STEPS = """\
tab = open_tab("/"); tab.resize(1400, 900); tab.click("Open"); tab.click("Larkfield treasurer"); \
tab.screenshot("labels-crossed"); boxes = tab.bounding_boxes(css(".side, .cursor")); \
tab.press_in("Cursor B", "End"); tab.press_in("Cursor A", "End"); tab.screenshot("labels-clear"); \
boxes.map(box => "box {box.x} {box.y} {box.width} {box.height};").join(" ")
"""


def paeth(left, up, corner):
    return min(left, up, corner, key=lambda it: abs(left + up - corner - it))


def pixels_of(name):
    """Reads a screenshot, which is an 8-bit PNG, as a function from x and y to a color."""
    png = open(f"tmp/screenshots/{name}.png", "rb").read()
    width, _, _, color_type = struct.unpack(">IIBB", png[16:26])
    depth, packed, at = {2: 3, 6: 4}[color_type], b"", 8
    while at < len(png):
        size, kind = struct.unpack(">I4s", png[at : at + 8])
        if kind == b"IDAT":
            packed += png[at + 8 : at + 8 + size]
        at += size + 12

    # The labels are at the left, and no pixel depends on those to its right.
    data, kept = zlib.decompress(packed), 400 * depth
    rows = [bytes(depth + kept)]
    for start in range(0, len(data), 1 + width * depth):
        above, row = rows[-1], bytearray(depth)
        for i, byte in enumerate(data[start + 1 : start + 1 + kept]):
            left, up = row[i], above[i + depth]
            guesses = 0, left, up, (left + up) // 2, paeth(left, up, above[i])
            row.append((byte + guesses[data[start]]) % 256)
        rows.append(row)
    return lambda x, y: rows[y + 1][(x + 1) * depth : (x + 2) * depth]


printed = subprocess.check_output(["stet", "eval", "site/src/app.stet"], input=STEPS, text=True)
boxes = [[round(float(n)) for n in box.split()] for box in re.findall(r"box ([\d. ]+);", printed)]
assert len(boxes) == 4, printed
crossed, clear = pixels_of("labels-crossed"), pixels_of("labels-clear")

for left, top, width, height in boxes[:2]:
    for cursor_left, _, cursor_width, _ in boxes[2:]:
        x, y = cursor_left + cursor_width // 2, top + height + 3
        assert left < x < left + width, "a cursor no longer opens over the label"
        assert crossed(x, y) != clear(x, y), "a cursor's line is missing below the label"

    # This leaves out the label's rounded corners.
    for x in range(left + 4, left + width - 4):
        for y in range(top + 1, top + height - 1):
            assert crossed(x, y) == clear(x, y), f"a cursor shows through a label at {x}, {y}"
