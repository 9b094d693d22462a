# Mushrooms on the Touchline

A command that writes a looping stained glass window as an SVG. A spore lands on a football pitch,
its fairy ring widens and lights the panes, and a mushroom stands wherever the ring crosses the
chalk. That one rule looks very like a match between ruby and amber.

Build it with `stet build -o touchline`, and then:

    ./touchline --seed 12 --out match.svg        # the seed drops the spore and cuts the glass
    ./touchline --spore 52.5,34 > kickoff.svg    # or place the spore yourself
    ./touchline --seed 3 --match 5 > five.svg    # play five spores in turn, and keep the score

Open the file in a web browser. A viewer that doesn't animate shows only the empty pitch.

`--spore X,Y` is in meters from the top left corner of the pitch, which is 105 by 68. Try `11,34`
for a penalty, or `0,0` for a corner kick. The seed is 1 unless you choose one. The exit code is 2
for a wrong option, and 1 if the file can't be saved.

A pane lights from when the ring reaches the part of it that can be seen, and is brightest when the
ring is halfway over that part. That's the green that shows, so not what's under lead, chalk, a net
or another pane. Both times are right to within half a meter of the ring's growth, and slivers under
10 cm wide may count or not.

## Matches

`--match N` plays from 1 to 9 spores in turn. Repeat `--spore` to place the first of them, and the
seed drops the rest. Without `--match`, it plays those that you place, or one.

Both goals glow in every turn, but only the one that's lit first counts, or both if they tie. It
gives a point to each color that lights it. With two spores or more, a goal that counts has a
football in its net, and the top border has a scoreboard with a lamp for each turn. The loop ends
with three seconds of full time, when the border's jewels shine for the winner.

`--report` prints the match in place of the window, which `--out` still saves:

    $ ./touchline --spore 20,10 --spore 11,34 --report
    spore 1 at 20,10
    5.75 s: amber in the left goal, 0-1
    spore 2 at 11,34
    24.83 s: ruby and amber in the left goal, 1-2
    amber wins 1-2, loop 47 s

A match plays about as smoothly as one spore. These are the frames a second that slow/frame_rate.py
measured in Chromium 156, at 1280 by 720, on four cores with no GPU:

| The game in `--seed 3 --match 9` | As one spore | In the match of nine |
|-|-|-|
| The first turn | 38 | 38 |
| The ninth, after a day of looping | 41 | 38 |

## Turns of a fixed length

A turn lasts from 16 to 26 seconds, depending on where its spore lands. `--turn S` makes every turn
last exactly S seconds, a whole number from 10 to 60. One spore then loops in S seconds, and a match
in S for each spore plus its three of full time:

    ./touchline --seed 12 --turn 30 > slide.svg      # loops in 30 seconds
    ./touchline --match 3 --turn 19 > minute.svg     # loops in 60

The spore still takes a second to land. A turn with time to spare plays at the usual pace and then
rests, with its goals glowing. A game that's too long for its turn is sped up evenly to fit, so
choose 26 or more to be sure of the usual pace. The spores, the glass, the goals and the winner stay
the same, and `--report` gives the new times.

## Windows in a web page

Link to a saved window, as in `<img src="match.svg" alt="A fairy ring's match">`, or paste the SVG's
text straight into the HTML. A window fills the width that it's given. Windows that differ in seed,
spores or `--turn` each look just as they do alone, in any order, and while others are hidden with
`display:none`, as in a slide show.

Two pasted copies of the very same window aren't independent: the second borrows parts of the first,
and loses them if that's hidden. To show one window twice, use `img`.

## What's proved, and what's only tested

Proved, for every spore and in every turn:
- **Every mushroom is on both ring and chalk at every moment,** within 0.83 mm of each. Staying on
  the ring depends on the ring's widening evenly. In a game that `--turn` speeds up, that even pace
  is only tested.
- **No chalk goes without a mushroom.** Whenever the ring crosses a stretch of chalk, a mushroom is
  running along that stretch, give or take 0.81 mm of the ring's growth. The exception is a circle
  whose center is the spore. That each crossing has exactly one mushroom is only tested.
- Each turn lasts the seconds that were chosen, or else as long as its spore's loop alone. It starts
  as the one before ends, so no two overlap. A match of two or more has three seconds after the last.
- The ring and its afterglow clear the grass within the turn, however short.
- The spore lands after a second, and the ring never falls behind 6 meters a second. Unless the game
  is sped up, it keeps just that pace.
- Each goal is lit by the first mushroom to get between its posts. Only the goal that's lit first in
  a turn counts, or both if they tie. Here "first" means when the ring is smallest. A goal's time in
  seconds, and which colors get its points, are only tested.
- The scoreboard always has a score, with a point for each color of each goal so far. That it's given
  every turn's goals, and who is named the winner, are only tested.
- The first two mushrooms from a first touch have different colors, and one that turns a corner keeps
  its color. Finding which mushrooms arrive at a spot, and the colors at other junctions, are only
  tested.
- Mushrooms share a few SVG elements, and so do flashes and puffs. No element is chosen for two of a
  turn's things at once, or for two colors or shapes. Joining their keyframes is only tested.

The proofs cover the game's numbers, and not what comes before or after. These are only tested:
- Reading the options, and passing them on to the game.
- That the chalk has the shape of a football pitch.
- Writing the SVG and the report: rounding the numbers, and showing each thing at its place and time.

The compiler checks that a window depends on nothing but its spores, its seed and `--turn`. As the
command draws, it checks that the play falls inside its turn, that each goal has a scorer, that the
scoreboard's goals are in order, and that each mushroom's path can be drawn finely enough. If a check
failed, it would stop with no window.

Tested by playing the finished SVG, and comparing it with a separate model of the pitch. The player
follows every group, `use` and transform, and refuses markup that it doesn't know.
- Every mushroom is painted upright, within a millimeter of both ring and chalk, and every crossing
  has exactly one. Places and crossings are checked in all nine turns of the longest match.
- The painted chalk is all of the markings and nothing else, and lies in front of the glass.
- The ring is painted around the spore and widens steadily. Trails, flashes and puffs keep to their
  mushrooms' colors or times.
- Each pane starts to brighten when the ring reaches the green that shows of it, and is brightest
  halfway over that. Every solid fill and stroke in front of the pane is taken to hide it.
- Each net stands behind its posts. It's dark until a mushroom is between them, and then each half
  glows in the color of the one that lit it.
- Each turn of a match paints what its spore does alone, and no other ring is on the grass.
- The scoreboard, read by the shapes of its numerals, agrees with the report a microsecond to each
  side of every goal, and keeps clear of the mushrooms. The lamps, footballs and jewels show when
  they should, and no hidden jewel shines.
- `--turn` changes nothing in a window but its times, so the spores, the glass, the goals and the
  winner are the same. Each goal glows until the turn's last second or so.
- The loop ends as it began, and repeats for ever.
- A match has little more to animate than one spore, and paints no other turn's ring or trails.
- Windows that differ in seed, spores or `--turn` share no id, and each links only to its own. Their
  ids start with a 64-bit digest of those options.

Also tested: a first touch brings a ruby and an amber, colors pass on as NOTES.md says, and the report
matches a plain model that works in whole numbers. Most tests use generated spores. Those for
crossings, colors, goals and the report also use spores that lie on or just beside the markings.

If Chromium is installed, test/browser.py plays one window in it, and test/match.py plays a match of
nine with the usual, the shortest and the longest turns, both at the start and after skipping ahead
a day. test/pixels.py checks the pixels of one frame. test/page.py pastes eight windows into one
page, and compares the pixels of each with its own alone. slow/frame_rate.py takes minutes, and is
run by hand. No other browser has been tried.

## Where things are

In src/, runs.stet finds the crossings, teams.stet colors them, and mushrooms.stet animates them,
with elements that casting.stet shares out. schedule.stet lays out the turns, goals.stet decides
which goals count, and score.stet adds them up for the scoreboard and the report. exposure.stet finds
the green that shows of each pane, and window.stet puts the layers together. The main rule's claims
are on `route` in mushrooms.stet and `find` in runs.stet, and their lemmas are in src/proofs/.
NOTES.md has the rules, and the choices that SPEC.md left open.
