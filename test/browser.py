#!/usr/bin/env python3
"""Plays windows from the built program in Chromium, and checks where it puts the mushrooms.

The other tests play the SVG with a player of our own, so this is what shows that a real one agrees.
"""
import math

from chromium import Chromium, window

with Chromium(800, 600) as browser:
    browser.open(window("--spore 30,20"))
    loop = browser.run('document.querySelector(".ring").firstChild.getSimpleDuration()')

    # This looks at each tenth of a second, in the first loop and in the hundredth.
    tenths = [tenth / 10 + 0.05 for tenth in range(10 * loop)]
    shown = browser.frames_at(tenths + [99 * loop + moment for moment in tenths])

frames = [(frame["radii"][0], frame["places"]) for frame in shown]
for radius, places in frames:
    for place in places:
        assert abs(math.dist(place, (30_000, 20_000)) - radius) <= 1, (radius, place)

# The match starts and ends empty, gets busy in between, and then repeats.
counts = [len(places) for _, places in frames]
first_loop, later_loop = counts[: len(counts) // 2], counts[len(counts) // 2 :]
assert first_loop == later_loop and first_loop[0] == first_loop[-1] == 0 and max(first_loop) >= 8

# At 3.35 seconds the ring crosses just the front of the left penalty area.
radius, places = frames[33]
expected = [(16_500, 20_000 + side * math.sqrt(14_100**2 - 13_500**2)) for side in (-1, 1)]
assert abs(radius - 14_100) < 0.1 and len(places) == 2, frames[33]
assert all(math.dist(*pair) < 4 for pair in zip(sorted(places), expected)), frames[33]
