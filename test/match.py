#!/usr/bin/env python3
"""Plays a match of nine spores from the built program in Chromium, and compares it with the report.

A browser keeps time less exactly than our own player, which matters most late in a long loop,
or when the ring is fastest. So it plays the longest turns and the shortest too.
"""
import math
import re

from chromium import Chromium, window

SPORES = ["0,0", "105,68", "52.5,34", "0,68", "52.5,10", "105,0", "0,34", "1,1", "104,67"]
CENTERS = [[1000 * float(meters) for meters in spore.split(",")] for spore in SPORES]

# How far each spore is from the farthest corner of the grass.
REACHES = [math.hypot(max(x, 105_000 - x) + 5000, max(y, 68_000 - y) + 5000) for x, y in CENTERS]

SELECTORS = {
    "scores": ".score",
    "glows": ".left-goal, .right-goal",
    "footballs": ".football",
    "lamps": ".lit",
    "shine": ".full-time",
}


class Match:
    """A window, its goals and its loop as the report gives them, and when its turns should be."""

    def __init__(self, turn_seconds):
        options = " ".join(f"--spore={spore}" for spore in SPORES)
        options += f" --turn={turn_seconds}" if turn_seconds else ""
        self.picture, report = window(options), window(options + " --report")
        self.goals = [float(time) for time in re.findall(r"^(\S+) s:", report, re.M)]
        self.loop = int(re.search(r"loop (\d+) s", report)[1])
        self.day = self.loop * math.ceil(86_400 / self.loop)

        # Each ring has to get 15 meters past the farthest corner of the grass.
        lengths = [turn_seconds or 2 + (reach + 15_000) // 6000 for reach in REACHES]
        self.starts = [sum(lengths[:i]) for i in range(9)]
        self.ends = [sum(lengths[: i + 1]) for i in range(9)]

    def turn_at(self, moment):
        """Counts from 0, and is 9 at full time."""
        return sum(end <= moment % self.loop for end in self.ends)


def around_changes(match):
    # The report's times are rounded, so this looks just over half a hundredth to each side of them.
    moments = [time + side for time in match.goals for side in (-0.006, 0.006)]
    moments += [end + side for end in match.ends for side in (-0.002, 0.002)]
    return moments + [0, match.loop - 1.01, match.loop + 0.002, match.loop + 8]


def through_ninth_turn(match):
    start, end = match.starts[8], match.ends[8]
    spacing = min(0.5, (end - start - 2) / 40)  # All forty fall in the turn's play.
    return [start + 1.38 + spacing * step for step in range(40)]


def early_in_turns(match):
    # Chromium only seeks to a 128th of a second after a day, so these are in whole 16ths.
    return [start + 1.3125 + step for start in match.starts for step in (1, 3, 5)]


def late_in_turns(match):
    return [end - 1.2 for end in match.ends]


def play(browser, match):
    """Returns the frame at each moment that's worth a look."""
    early = early_in_turns(match)
    moments = around_changes(match) + through_ninth_turn(match) + late_in_turns(match)
    moments += early + [match.day + moment for moment in early]
    browser.open(match.picture)
    return dict(zip(moments, browser.frames_at(moments, **SELECTORS), strict=True))


def only(index, count):
    return [int(i == index) for i in range(count)]


def check_score_follows_report(match, frames):
    # The window has a group for 0-0, and then one for the score after each goal.
    for moment, frame in frames.items():
        so_far = sum(time <= moment % match.loop for time in match.goals)
        assert frame["scores"] == only(so_far, len(match.goals) + 1), moment


def check_lamp_is_this_turns(match, frames):
    for moment, frame in frames.items():
        assert frame["lamps"] == only(match.turn_at(moment), 9), moment


def check_full_time_ends_loop(match, frames):
    assert match.loop == match.ends[-1] + 3
    for moment, frame in frames.items():
        assert (frame["shine"][0] > 0) == (match.turn_at(moment) == 9), moment


def check_one_ring_is_on_grass(match, frames):
    for moment, frame in frames.items():
        for i, radius in enumerate(frame["radii"]):
            assert i == match.turn_at(moment) or radius == 0 or radius > REACHES[i] + 1300, (moment, i)


def check_mushrooms_are_on_ring(match, frames):
    for moment, frame in frames.items():
        turn = match.turn_at(moment)
        for place in frame["places"]:
            assert abs(math.dist(place, CENTERS[turn]) - frame["radii"][turn]) <= 1, (moment, place)


def check_ninth_turn_gets_busy(match, frames):
    ninth = [frame for moment, frame in frames.items() if match.turn_at(moment) == 8]
    assert max(len(frame["places"]) for frame in ninth) >= 6


def check_goals_glow_late_in_turn(match, frames):
    for start, moment in zip(match.starts, late_in_turns(match)):
        frame, counted = frames[moment], sum(start < time < moment for time in match.goals)
        assert sum(frame["glows"]) == 2 and sum(frame["footballs"]) == counted, moment


def check_same_after_a_day(match, frames):
    for moment in early_in_turns(match):
        assert frames[match.day + moment] == frames[moment], moment


with Chromium(800, 600) as browser:
    for turn_seconds in None, 10, 60:
        match = Match(turn_seconds)
        frames = play(browser, match)
        check_score_follows_report(match, frames)
        check_lamp_is_this_turns(match, frames)
        check_full_time_ends_loop(match, frames)
        check_one_ring_is_on_grass(match, frames)
        check_mushrooms_are_on_ring(match, frames)
        check_ninth_turn_gets_busy(match, frames)
        check_goals_glow_late_in_turn(match, frames)
        check_same_after_a_day(match, frames)
