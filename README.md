# Mushrooms on the Touchline

A command that writes a looping stained glass window as an SVG. A spore lands on a football pitch,
its fairy ring widens and lights the panes, and a mushroom stands wherever the ring crosses the
chalk. That one rule looks very like a match between ruby and amber.

Build it with `stet build -o touchline`, and then:

    ./touchline --seed 12 --out match.svg        # the seed drops the spore and cuts the glass
    ./touchline --spore 52.5,34 > kickoff.svg    # or place the spore yourself
    ./touchline --seed 3 --match 5 > five.svg    # play five spores in turn, and keep the score

Open the file in a web browser. A viewer that doesn't animate shows only the empty pitch.

`--spore X,Y` is in meters from the top left corner of the pitch, which is 105 by 68. Try `11,34`
for a penalty, or `0,0` for a corner kick. The seed is 1 unless you choose one. The exit code is 2
for a wrong option, and 1 if the file can't be saved.

## Matches

`--match N` plays from 1 to 9 spores in turn. Repeat `--spore` to place the first of them, and the
seed drops the rest. Without `--match`, it plays those that you place, or one.

Both goals glow in every turn, but only the one that's lit first counts, or both if they tie. It
gives a point to each color that lights it. With two spores or more, a goal that counts has a
football in its net, and the top border has a scoreboard with a lamp for each turn. The loop ends
with three seconds of full time, when the border's jewels shine for the winner.

`--report` prints the match in place of the window, which `--out` still saves:

    $ ./touchline --spore 20,10 --spore 11,34 --report
    spore 1 at 20,10
    5.75 s: amber in the left goal, 0-1
    spore 2 at 11,34
    24.83 s: ruby and amber in the left goal, 1-2
    amber wins 1-2, loop 47 s

## Turns of a fixed length

A turn lasts from 16 to 26 seconds, depending on where its spore lands. `--turn S` makes every turn
last exactly S seconds, a whole number from 10 to 60. One spore then loops in S seconds, and a match
in S for each spore plus its three of full time:

    ./touchline --seed 12 --turn 30 > slide.svg      # loops in 30 seconds
    ./touchline --match 3 --turn 19 > minute.svg     # loops in 60

The spore still takes a second to land. A turn with time to spare plays at the usual pace and then
rests, with its goals glowing. A game that's too long for its turn is sped up evenly to fit, so
choose 26 or more to be sure of the usual pace. The spores, the glass, the goals and the winner stay
the same, and `--report` gives the new times.

## What's proved, and what's only tested

Proved, for every spore and in every turn:
- **Every mushroom is on both ring and chalk at every moment.** It's within 0.83 mm of each, at its
  keyframes and all through the straight steps between them.
- **No chalk goes without a mushroom.** Each stroke has one or two that run it from end to end, and
  whenever the ring passes through a place on the stroke, one of them is under way, give or take
  0.81 mm of the ring's growth. The exception is a circle whose center is the spore. That a crossing
  has a mushroom of its own, and only one, is only tested.
- The ring and its 15 meters of afterglow pass all of the grass within the turn, however short. The
  spore lands after a second, and the ring never falls behind 6 meters a second. With time to spare,
  it keeps just that pace. These times hold to a nanosecond. That a hurried ring's pace is even is
  only tested.
- Each turn lasts the seconds that were chosen, or else as long as its spore's loop alone. It starts
  as the one before ends, so no two overlap. A match of two or more has three seconds after the last.
- A goal's scorer is a mushroom whose run lies between that goal's posts, and no other such run
  starts sooner. Sharing a tie, and the glow itself, are only tested.
- A turn has one goal that counts, or the left and then the right. No mushroom gets between either
  pair of posts at a smaller radius of the ring, and a goal that's reached at the same radius counts
  too. Turning that radius into a time, and which colors light the goal, are only tested.
- The scoreboard's scores follow one another from the loop's start to its end. Each has a point for
  each color of just those goals whose time has come. That it's given every turn's goals, and that
  the report agrees, are only tested.
- The function that picks colors makes the second mushroom from a first touch the rival of the first,
  and gives the first to leave a corner the color of the one that arrived. That it's shown all the
  arrivals, and the rules for other junctions, are only tested.

The proofs stop at the numbers. Writing those as an SVG is only tested: rounding them, putting the
keyframes in order on the loop's clock, and painting each thing where its numbers say. So is the fact
that the strokes in pitch.stet make a football pitch.

The compiler checks that a window depends on nothing but its spores, its seed and `--turn`. Each run
checks that every event of the play falls inside its turn, that each goal has a scorer, that the
scoreboard's goals are in order, and that no mushroom's path is halved 50 times over.

Tested by playing the finished SVG, and comparing it with a separate model of the pitch. The player
follows every group, `use` and transform, and refuses markup that it doesn't know.
- Every mushroom is painted upright, within a millimeter of both ring and chalk, and every crossing
  has exactly one. Places and crossings are checked in all nine turns of the longest match.
- The painted chalk is all of the markings and nothing else, and lies in front of the glass.
- The ring is painted around the spore and widens steadily. Trails, flashes and puffs keep to their
  mushrooms' colors or times.
- Each pane starts to brighten when the ring reaches the part of it that can be seen, and is at its
  brightest before the ring has left that part.
- Each net stands behind its posts. It's dark until a mushroom is between them, and then each half
  glows in the color of the one that lit it.
- Each turn of a match paints what its spore does alone, and no other ring is on the grass.
- The scoreboard, read by the shapes of its numerals, agrees with the report a microsecond to each
  side of every goal, and keeps clear of the mushrooms. The lamps, footballs and jewels show when
  they should.
- `--turn` changes nothing in a window but its times, so the spores, the glass, the goals and the
  winner are the same. Each goal glows until the turn's last second or so.
- The loop ends as it began, and repeats for ever.

Also tested: a first touch brings a ruby and an amber, colors pass on as NOTES.md says, and the report
matches a plain model that works in whole numbers. Most tests use generated spores. Those for
crossings, colors, goals and the report also use spores that lie on or just beside the markings.

If Chromium is installed, test/browser.py plays one window in it, test/match.py plays a match of
nine with the usual, the shortest and the longest turns, and test/pixels.py checks the pixels of one
frame. No other browser has been tried.

## Where things are

In src/, runs.stet finds the crossings, teams.stet colors them, and mushrooms.stet animates them.
schedule.stet lays out the turns, goals.stet decides which goals count, and score.stet adds them up
for the scoreboard and the report. window.stet puts the layers together. The main rule's claims are
on `route` in mushrooms.stet and `find` in runs.stet, and their lemmas are in src/proofs/. NOTES.md
has the rules, and the choices that SPEC.md left open.
