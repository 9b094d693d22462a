#!/usr/bin/env python3
"""Pastes windows into one page, and checks that Chromium paints each just as it does alone."""
from chromium import Chromium, window

# Each set of options has moments to look at. The later ones are in a second turn and at full time.
MOMENTS = {
    "--spore 20,10 --turn 30": [5],
    "--spore 90,50 --turn 30": [5],
    "--spore 20,10 --turn 30 --seed 2": [5],
    "--spore 20,10 --turn 10": [5],
    "--spore 20,10 --turn 22": [7],  # This is the length that the next one has anyway.
    "--spore 20,10": [7],
    "--spore 20,10 --spore 11,34": [27, 45],
    "--spore 11,34 --spore 20,10": [27, 45],
}
windows = {options: window(options) for options in MOMENTS}

# Repainting only part of the screen could smooth an edge differently.
with Chromium(625, 440, "--disable-partial-raster") as browser:
    for options, moments in MOMENTS.items():
        browser.open(windows[options])
        alone = [browser.picture_at(seconds) for seconds in moments]

        others = "".join(windows[other] for other in windows if other != options)
        for style in "position: fixed; top: 100vh", "display: none":
            aside = f'<div style="{style}">{others}</div>'
            for page in aside + windows[options], windows[options] + aside:
                browser.open(page)
                together = [browser.picture_at(seconds) for seconds in moments]
                assert together == alone, f"{options} looks different beside others with {style}"
