#!/usr/bin/env python3
"""A player with only a keyboard has to see where the focus is. A page test can't read the page's
pixels, so this compares screenshots from before and after each press of Tab."""
import struct
import subprocess
import sys
import zlib

# Every stop on the first screen, as far as the first names on the passenger list.
STOPS = range(1, 19)

# A ring that's one pixel wide, round the smallest button, has more pixels than this.
FEWEST_PIXELS = 100
LEAST_CONTRAST = 3


def take_screenshots():
    steps = ['tab = open_tab("/")', "tab.set_reduced_motion(true)", "tab.resize(960, 800)"]
    for stop in range(max(STOPS) + 1):
        steps += ["wait(1s)", f'tab.screenshot("focus-{stop}")', 'tab.press("tab")']
    command = ["stet", "eval", "site/src/app.stet"]
    subprocess.run(command, input="; ".join(steps), text=True, check=True, stdout=subprocess.DEVNULL)


decoded_rows = {}


def decode_row(line, above):
    """Undoes PNG's filter. The screenshots share most of their rows, so each is done once."""
    if (line, above) not in decoded_rows:
        row = bytearray(line[1:])
        for at, up in enumerate(above):
            left, corner = (row[at - 3], above[at - 3]) if at >= 3 else (0, 0)
            nearest = min(left, up, corner, key=lambda near: abs(left + up - corner - near))
            row[at] = (row[at] + (0, left, up, (left + up) // 2, nearest)[line[0]]) % 256
        decoded_rows[line, above] = bytes(row)
    return decoded_rows[line, above]


def read_rows(stop):
    with open(f"tmp/screenshots/focus-{stop}.png", "rb") as file:
        png = file.read()
    width, depth, color_type = struct.unpack_from(">I4xBB", png, 16)
    assert (depth, color_type) == (8, 2), "the screenshot isn't 8-bit RGB"
    at, packed = 8, b""
    while at < len(png):
        size, kind = struct.unpack_from(">I4s", png, at)
        if kind == b"IDAT":
            packed += png[at + 8 : at + 8 + size]
        at += size + 12
    lines, stride = zlib.decompress(packed), width * 3 + 1
    rows = [bytes(width * 3)]
    for at in range(0, len(lines), stride):
        rows.append(decode_row(lines[at : at + stride], rows[-1]))
    return rows[1:]


def contrast(one, other):
    dim, bright = sorted(
        sum(share * (level / 255) ** 2.2 for share, level in zip((0.21, 0.72, 0.07), pixel))
        for pixel in (one, other)
    )
    return (bright + 0.05) / (dim + 0.05)


def pixels_that_stand_out(before, after):
    return sum(
        contrast(old[at : at + 3], new[at : at + 3]) >= LEAST_CONTRAST
        for old, new in zip(before, after)
        if old != new
        for at in range(0, len(old), 3)
    )


take_screenshots()
unfocused = read_rows(0)
unseen = [stop for stop in STOPS if pixels_that_stand_out(unfocused, read_rows(stop)) < FEWEST_PIXELS]
if unseen:
    sys.exit(f"The focus can't be seen at stops {unseen}. See tmp/screenshots/focus-{unseen[0]}.png.")
