#!/usr/bin/env python3
"""Pastes windows into one page, and checks that Chromium paints each just as it does alone."""
from chromium import Chromium, window

first, second = window("--spore 20,10 --turn 30"), window("--spore 90,50 --turn 30")

# Repainting only part of the screen could smooth an edge differently.
with Chromium(625, 440, "--disable-partial-raster") as browser:
    browser.open(second)
    alone = browser.picture_at(5)

    browser.open(f'<div style="position: fixed; top: 100vh">{first}</div>{second}')
    assert browser.picture_at(5) == alone, "the second slide looks different after the first"
