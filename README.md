# Mushrooms on the Touchline

A command that writes a looping stained glass window as an SVG. A spore lands on a football pitch,
its fairy ring widens and lights the panes, and a mushroom stands wherever the ring crosses the
chalk. That one rule looks very like a match between ruby and amber.

Build it with `stet build -o touchline`, and then:

    ./touchline --seed 12 --out match.svg        # the seed drops the spore and cuts the glass
    ./touchline --spore 52.5,34 > kickoff.svg    # or place the spore yourself

Open the file in a web browser. A viewer that doesn't animate shows only the empty pitch.

`--spore X,Y` is in meters from the top left corner of the pitch, which is 105 by 68. Try `11,34`
for a penalty, or `0,0` for a corner kick. The seed is 1 unless you choose one. The exit code is 2
for a wrong option, and 1 if the file can't be saved.

## What's proved, and what's only tested

Proved:
- Wherever the spore lands, the loop is long enough for the ring and its 15 meters of afterglow to
  pass all of the grass. That the SVG's animations keep to this length is only tested.
- A goal's scorer is a mushroom whose run lies in that goal, and no other such run starts sooner.
  Which runs lie in a goal, sharing a tie, and the glow itself are only tested.

The compiler checks that a window depends on nothing but its spore and seed. Each run checks that
every event falls inside the loop.

Tested, on generated spores and on ones that lie on or just beside the markings:
- Every mushroom stays within a millimeter of both ring and chalk, and every crossing has exactly
  one. These tests play the finished SVG, and compare it with a separate model of the pitch.
- A first touch brings a ruby and an amber, and colors last along lines and around corners.

Tested on generated spores:
- A goal is dark until a mushroom is between its posts, and then glows in that one's color.
- The ring widens steadily, each pane is brightest while the ring is on it, and the loop ends as it
  began.

test/browser.py plays one window in Chromium, if that's installed. No other browser has been tried.

## Where things are

In src/, runs.stet finds the crossings, teams.stet colors them, and mushrooms.stet animates them.
window.stet puts the layers together. NOTES.md has the rules, and the choices that SPEC.md left open.
