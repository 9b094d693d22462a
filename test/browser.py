#!/usr/bin/env python3
"""Plays windows from the built program in Chromium, and checks where it puts the mushrooms.

The other tests play the SVG with a player of our own, so this is what shows that a real one agrees.
"""
import json
import math
import os
import pathlib
import re
import shutil
import subprocess
import sys

# Reports the ring's radius and the visible mushrooms at each tenth of a second, in the first
# loop and in the hundredth.
PROBE = """
<pre></pre>
<script>
// Chromium only starts an SVG's clock after the load event.
onload = () => setTimeout(() => {
  const svg = document.querySelector("svg"), ring = svg.querySelector(".ring"), frames = [];
  const seconds = ring.firstChild.getSimpleDuration();
  svg.pauseAnimations();
  for (let tenth = 0; tenth < 20 * seconds; tenth++) {
    svg.setCurrentTime(tenth / 10 + 0.05 + (tenth < 10 * seconds ? 0 : 98 * seconds));
    const places = [...svg.querySelectorAll(".mushroom")]
      .filter(mushroom => getComputedStyle(mushroom).visibility == "visible")
      .map(mushroom => mushroom.transform.animVal.getItem(0).matrix)
      .map(matrix => [matrix.e, matrix.f]);
    frames.push([ring.r.animVal.value, places]);
  }
  document.querySelector("pre").textContent = JSON.stringify(frames);
  svg.remove();
});
</script>
"""


def play(spore):
    picture = subprocess.check_output([os.environ["PROGRAM"], "--spore", spore], text=True)
    page = pathlib.Path("page.html").resolve()
    page.write_text("<!doctype html>" + picture + PROBE)
    flags = ["--headless", "--no-sandbox", "--user-data-dir=profile"]
    flags += ["--virtual-time-budget=1000", "--dump-dom"]
    shown = subprocess.run(
        ["chromium", *flags, page.as_uri()], capture_output=True, text=True, timeout=120, check=True
    )
    return json.loads(re.search("<pre>(.*?)</pre>", shown.stdout)[1])


if not shutil.which("chromium"):
    pathlib.Path(os.environ["SKIP_FILE"]).write_text("chromium isn't installed")
    sys.exit()

frames = play("30,20")
for radius, places in frames:
    for place in places:
        assert abs(math.dist(place, (30_000, 20_000)) - radius) <= 1, (radius, place)

# The match starts and ends empty, gets busy in between, and then repeats.
counts = [len(places) for _, places in frames]
first_loop, later_loop = counts[: len(counts) // 2], counts[len(counts) // 2 :]
assert first_loop == later_loop and first_loop[0] == first_loop[-1] == 0 and max(first_loop) >= 8

# At 3.35 seconds the ring crosses just the front of the left penalty area.
radius, places = frames[33]
expected = [(16_500, 20_000 + side * math.sqrt(14_100**2 - 13_500**2)) for side in (-1, 1)]
assert abs(radius - 14_100) < 0.1 and len(places) == 2, frames[33]
assert all(math.dist(*pair) < 4 for pair in zip(sorted(places), expected)), frames[33]
