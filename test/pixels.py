#!/usr/bin/env python3
"""Has Chromium paint one moment of a window, and checks the colors of its pixels.

It reads nothing from the markup, so it sees what's in front, and what our own player gets wrong.
"""
import math
import struct
import zlib

from chromium import Chromium, window

# Lengths are in meters. The window reaches 10 beyond the pitch, and has 10 pixels to each.
WIDTH, HEIGHT = 1250, 880
SPORE, RADIUS, LOOP_SECONDS = (30, 34), 45, 19


def rows_of(png):
    """Decodes a PNG that has a byte each of red, green and blue."""
    assert struct.unpack(">IxxxxBB", png[16:26]) == (WIDTH, 8, 2)
    packed, at = b"", 8
    while at < len(png):
        size, kind = struct.unpack(">I4s", png[at : at + 8])
        if kind == b"IDAT":
            packed += png[at + 8 : at + 8 + size]
        at += size + 12

    data, stride = zlib.decompress(packed), 3 * WIDTH + 1
    rows = [bytes(3 * WIDTH)]
    for start in range(0, HEIGHT * stride, stride):
        method, row, above = data[start], bytearray(data[start + 1 : start + stride]), rows[-1]
        for i, up in enumerate(above):
            left, corner = (row[i - 3], above[i - 3]) if i >= 3 else (0, 0)
            if method == 4:
                guess = min(left, up, corner, key=lambda near: abs(left + up - corner - near))
            else:
                guess = (0, left, up, (left + up) // 2)[method]
            row[i] = (row[i] + guess) % 256
        rows.append(row)
    return rows[1:]


def color_at(x, y):
    column = 3 * math.floor((x + 10) * 10)
    red, green, blue = rows[math.floor((y + 10) * 10)][column : column + 3]
    if min(red, green, blue) > 200:
        return "white"
    if red > green + 60 and blue + 15 > green:
        return "ruby"
    if red > green > blue + 60:
        return "amber"
    return "another color"


def expect(color, what, *places):
    for place in places:
        assert color_at(*place) == color, f"{what} at {place} is {color_at(*place)}, not {color}"


def around(center, radius, degrees):
    turn = math.radians(degrees)
    return center[0] + radius * math.cos(turn), center[1] + radius * math.sin(turn)


# This is the moment in the tenth loop when the ring has grown to RADIUS.
with Chromium(WIDTH, HEIGHT) as browser:
    browser.open(window("--spore %d,%d" % SPORE))
    rows = rows_of(browser.picture_at(9 * LOOP_SECONDS + 1 + RADIUS / 6))

expect("white", "the ring", *(around(SPORE, RADIUS, degrees) for degrees in range(-40, 41, 10)))
expect("white", "the halfway line", *((52.5, y) for y in range(18, 51, 2)))
expect("white", "the center circle", *(around((52.5, 34), 9.15, d) for d in range(100, 270, 20)))
expect("white", "the far lines", (90, 0), (90, 68), (105, 20), (88.5, 20), (99.5, 34), (84.85, 34))

# Right of the halfway line, the ring crosses each touchline once.
crossing = SPORE[0] + math.sqrt(RADIUS**2 - 34**2)
for team, y in ("ruby", 0), ("amber", 68):
    expect("white", "a stem", (crossing, y - 0.6), (crossing, y - 1.2))
    expect(team, "a cap", (crossing, y - 2.8))

# A ruby ran up the left goal and an amber down it. Nobody has reached the right one. These places are
# in the middles of the nets' diamonds, clear of the lead.
expect("ruby", "the left net", (-0.85, 32.17), (-2.55, 32.17))
expect("amber", "the left net", (-0.85, 35.83), (-2.55, 35.83))
for y in 32.17, 35.83:
    assert color_at(105.85, y) not in ("ruby", "amber"), "the right goal glows too soon"
