#!/usr/bin/env python3
"""Plays a match of nine spores from the built program in Chromium, and compares it with the report.

A browser keeps time less exactly than our own player, which matters most late in a long loop,
or when the ring is fastest. So it plays the longest turns and the shortest too.
"""
import json
import math
import os
import pathlib
import re
import shutil
import subprocess
import sys

SPORES = ["0,0", "105,68", "52.5,34", "0,68", "52.5,10", "105,0", "0,34", "1,1", "104,67"]

# Reports what's on show at each of MOMENTS.
PROBE = """
<pre></pre>
<script>
onload = () => setTimeout(() => {
  const svg = document.querySelector("svg"), all = name => [...svg.querySelectorAll(name)];
  const opacities = name => all(name).map(one => +getComputedStyle(one).opacity);
  svg.pauseAnimations();
  const frames = MOMENTS.map(seconds => {
    svg.setCurrentTime(seconds);
    return {
      radii: all(".ring").map(ring => ring.r.animVal.value),
      places: all(".mushroom")
        .filter(mushroom => getComputedStyle(mushroom).visibility == "visible")
        .map(mushroom => mushroom.transform.animVal.getItem(0).matrix)
        .map(matrix => [matrix.e, matrix.f]),
      scores: opacities(".score"),
      glows: opacities(".left-goal, .right-goal"),
      footballs: opacities(".football"),
      lamps: opacities(".lit"),
      shine: opacities(".full-time")[0],
    };
  });
  document.querySelector("pre").textContent = JSON.stringify(frames);
  svg.remove();
});
</script>
"""


def play(moments):
    page = pathlib.Path("page.html").resolve()
    probe = PROBE.replace("MOMENTS", json.dumps(moments))
    page.write_text("<!doctype html>" + pathlib.Path("match.svg").read_text() + probe)
    flags = ["--headless", "--no-sandbox", "--user-data-dir=profile"]
    flags += ["--virtual-time-budget=1000", "--dump-dom"]
    shown = subprocess.run(
        ["chromium", *flags, page.as_uri()], capture_output=True, text=True, timeout=120, check=True
    )
    return json.loads(re.search("<pre>(.*?)</pre>", shown.stdout)[1])


def only(index, count):
    return [int(i == index) for i in range(count)]


def check(turn_seconds):
    command = [os.environ["PROGRAM"], *(f"--spore={spore}" for spore in SPORES)]
    command += [f"--turn={turn_seconds}"] if turn_seconds else []
    report = subprocess.check_output([*command, "--report", "--out", "match.svg"], text=True)
    goals = [float(time) for time in re.findall(r"^(\S+) s:", report, re.M)]
    loop = int(re.search(r"loop (\d+) s", report)[1])

    # Each ring has to get 15 meters past the farthest corner of the grass.
    centers = [[1000 * float(meters) for meters in spore.split(",")] for spore in SPORES]
    reaches = [math.hypot(max(x, 105_000 - x) + 5000, max(y, 68_000 - y) + 5000) for x, y in centers]
    lengths = [turn_seconds or 2 + (reach + 15_000) // 6000 for reach in reaches]
    ends = [sum(lengths[: i + 1]) for i in range(9)]
    assert loop == ends[-1] + 3

    # The report's times are rounded, so this looks just over half a hundredth to each side of them.
    moments = [time + side for time in goals for side in (-0.006, 0.006)]
    moments += [end + side for end in ends for side in (-0.002, 0.002)]
    spacing = min(0.5, (lengths[8] - 2) / 40)  # All forty fall in the ninth turn's play.
    moments += [ends[7] + 1.38 + spacing * step for step in range(40)]
    resting = [end - 1.2 for end in ends]
    moments += resting + [0, loop - 1.01, loop + 0.002, loop + 8]

    # Chromium only seeks to a 128th of a second after a day, so these are in whole 16ths.
    early = [end - length + 1.3125 + step for end, length in zip(ends, lengths) for step in (1, 3, 5)]
    day = loop * math.ceil(86_400 / loop)
    moments += early + [day + moment for moment in early]

    frames = dict(zip(moments, play(moments), strict=True))
    for moment in early:
        assert frames[day + moment] == frames[moment], moment

    busiest = 0
    for moment, frame in frames.items():
        seconds = moment % loop
        turn = sum(end <= seconds for end in ends)

        # The window has a group for 0-0, and then one for the score after each goal.
        assert frame["scores"] == only(sum(time <= seconds for time in goals), len(goals) + 1), moment
        assert frame["lamps"] == only(turn, 9), moment
        assert (frame["shine"] > 0) == (turn == 9), moment
        for i, radius in enumerate(frame["radii"]):
            assert i == turn or radius == 0 or radius > reaches[i] + 1300, (moment, i)
        for place in frame["places"]:
            assert abs(math.dist(place, centers[turn]) - frame["radii"][turn]) <= 1, (moment, place)
        if moment in resting:
            counted = sum(ends[turn] - lengths[turn] < time < moment for time in goals)
            assert sum(frame["glows"]) == 2 and sum(frame["footballs"]) == counted, moment
        if turn == 8:
            busiest = max(busiest, len(frame["places"]))

    assert busiest >= 6


if not shutil.which("chromium"):
    pathlib.Path(os.environ["SKIP_FILE"]).write_text("chromium isn't installed")
    sys.exit()

for turn_seconds in None, 10, 60:
    check(turn_seconds)
