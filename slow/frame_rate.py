#!/usr/bin/env python3
"""Measures how smoothly Chromium plays one game alone and in a match, at 1280 by 720 with no GPU.

It takes a few minutes, and needs a quiet machine. Run it in an empty folder, with the built program's
path in PROGRAM.
"""
import pathlib
import statistics
import sys

sys.path.append(str(pathlib.Path(__file__).resolve().parent.parent / "test"))
from chromium import Chromium, window

# Each game has its length, its options alone, and when it starts in the match. That loops in 199
# seconds, so these are its first turn, and its ninth after a day of looping.
MATCH = "--seed 3 --match 9"
GAMES = [(19, "--seed 3", 0), (20, "--seed 3 --spore 24.659,29.262", 434 * 199 + 176)]

COUNT_FRAMES = """new Promise(done => {
  document.querySelector("svg").setCurrentTime(%d);
  const end = performance.now() + 1000 * %d;
  const count = frames => performance.now() < end ? requestAnimationFrame(() => count(frames + 1)) : done(frames);
  count(0);
})"""


def rate(options, start, seconds):
    with Chromium(1280, 720) as browser:
        browser.open(window(options))
        return browser.run(COUNT_FRAMES % (start, seconds)) / seconds


for seconds, options, start in GAMES:
    rounds = [(rate(options, 0, seconds), rate(MATCH, start, seconds)) for _ in range(3)]
    alone, in_match = map(statistics.median, zip(*rounds))
    print(f"{options}: {alone:.1f} frames a second alone, {in_match:.1f} at {start} s of {MATCH}")
    assert in_match >= 0.85 * alone, "the match is jerky"
