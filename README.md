# Mushrooms on the Touchline

This command makes a looping stained glass window, as an SVG for a web page or a slide show. A spore
lands on a football pitch, its fairy ring widens and lights the panes, and a mushroom stands wherever
the ring crosses the chalk. That one rule looks very like a match between ruby and amber.

## Making a window

Run these commands in this folder, and then open one of the files in a web browser:

    stet build -o touchline
    ./touchline --seed 12 --out match.svg        # the seed drops the spore and cuts the glass
    ./touchline --spore 52.5,34 > kickoff.svg    # or place the spore yourself
    ./touchline --seed 3 --match 5 > five.svg    # play five spores in turn, and keep the score

A viewer that doesn't animate shows only the empty pitch.

`--spore X,Y` is in meters from the top left corner of the pitch, which is 105 by 68. Try `11,34`
for a penalty, or `0,0` for a corner kick. The seed is 1 unless you choose one. The exit code is 2
for a wrong option, and 1 if the file can't be saved.

A pane lights from when the ring reaches the part of it that can be seen, and is brightest when the
ring is halfway over that part. That's the green that shows, so not what's under lead, chalk, a net
or another pane. Both times are right to within half a meter of the ring's growth, and slivers under
10 cm wide may count or not.

## Matches

`--match N` plays from 1 to 9 spores in turn. Repeat `--spore` to place the first of them, and the
seed drops the rest. Without `--match`, it plays those that you place, or one.

Both goals glow in every turn, but only the one that's lit first counts, or both if they tie. It
gives a point to each color that lights it. With two spores or more, a goal that counts has a
football in its net, and the top border has a scoreboard with a lamp for each turn. The loop ends
with three seconds of full time, when the border's jewels shine for the winner.

`--report` prints the match in place of the window, which `--out` still saves:

    $ ./touchline --spore 20,10 --spore 11,34 --report
    spore 1 at 20,10
    5.75 s: amber in the left goal, 0-1
    spore 2 at 11,34
    24.83 s: ruby and amber in the left goal, 1-2
    amber wins 1-2, loop 47 s

A match plays about as smoothly as one spore. These are the frames a second that slow/frame_rate.py
measured in Chromium 156, at 1280 by 720, on four cores with no GPU:

| The game in `--seed 3 --match 9` | As one spore | In the match of nine |
|-|-|-|
| The first turn | 38 | 38 |
| The ninth, after a day of looping | 41 | 38 |

## Turns of a fixed length

A turn lasts from 16 to 26 seconds, depending on where its spore lands. `--turn S` makes every turn
last exactly S seconds, a whole number from 10 to 60. One spore then loops in S seconds, and a match
in S for each spore plus its three of full time:

    ./touchline --seed 12 --turn 30 > slide.svg      # loops in 30 seconds
    ./touchline --match 3 --turn 19 > minute.svg     # loops in 60

The spore still takes a second to land. A turn with time to spare plays at the usual pace and then
rests, with its goals glowing. A game that's too long for its turn is sped up evenly to fit, so
choose 26 or more to be sure of the usual pace. The spores, the glass, the goals and the winner stay
the same, and `--report` gives the new times.

## Windows in a web page

Link to a saved window, as in `<img src="match.svg" alt="A fairy ring's match">`, or paste the SVG's
text straight into the HTML. A window fills the width that it's given. Windows that differ in seed,
spores or `--turn` each look just as they do alone, in any order, and while others are hidden with
`display:none`, as in a slide show.

Two pasted copies of the very same window aren't independent: the second borrows parts of the first,
and loses them if that's hidden. To show one window twice, use `img`.

A pasted window under `visibility:hidden` still shows its mushrooms and trails, so hide a slide with
`display:none`.

## What's proved

`stet prove` shows that these hold for every spore and in every turn. They're about the game's
numbers, before those are rounded and written as an SVG or a report.

- While the ring widens evenly, every mushroom is within 0.83 mm of both ring and chalk.
- Whenever the ring crosses a stretch of chalk, a mushroom is running along it, give or take 0.81 mm
  of the ring's growth. The exception is a circle whose center is the spore.
- Each turn lasts the seconds that were chosen, or else as long as its spore's loop alone, and starts
  as the one before ends. A match has three seconds after the last.
- The spore lands after a second, and the ring then grows by 6 meters a second, or at least that if
  the game is sped up. The ring and its afterglow clear the grass within the turn.
- Each goal is lit by the mushroom that's between its posts when the ring is smallest. Only the goal
  that's lit first counts, or both if they tie.
- The scoreboard always has a score, with a point for each color of each goal that it has been given
  so far.
- Given which mushrooms arrive at a spot, the first two from a first touch have different colors, and
  one that turns a corner keeps its color.
- Mushrooms share a few SVG elements, and so do flashes and puffs. No element is chosen for two of a
  turn's things at once, or for two colors or shapes.

The compiler also checks that a window depends on nothing but its spores, its seed and `--turn`.

## What's only tested

`stet test` plays the finished SVG, mostly for generated spores, and compares it and the report with
a separate model of the pitch. Only these tests show that:

- The options are read correctly, and the chalk has the shape of a football pitch.
- Each crossing has exactly one mushroom, and a ring that's sped up still widens evenly.
- The right mushrooms are found to arrive at each spot, and colors pass on at junctions.
- Each goal has the right time and colors, the scoreboard is given every goal, and the right winner
  is named.
- The report is right, and the SVG shows each thing in its place, time and color. That covers the
  mushrooms on their shared elements, the ring, the panes' light, the nets and the scoreboard.
- The loop ends as it began, each turn looks as its spore does alone, and `--turn` changes only times.
- Different windows share no id, and a match has little more to animate than one spore.

`stet test --scripts` also tries windows in Chromium, if it's installed, at the start and after
skipping ahead a day. No other browser has been tried.

Four things are checked on every run: that the play falls inside its turn, that each goal has a
scorer, that the scoreboard's goals are in order, and that each mushroom's path can be drawn finely
enough. If a check failed, the command would stop with no window.

## Where things are

- The game is in src/. runs.stet finds the crossings, teams.stet colors them, and schedule.stet lays
  out the turns. goals.stet decides which goals count, and score.stet adds them up for
  scoreboard.stet and report.stet.
- window.stet puts the picture together from layers, such as grass.stet, nets.stet, border.stet and
  mushrooms.stet. The layers share animation.stet, palette.stet and ornaments.stet. casting.stet
  shares out the animated elements, and exposure.stet finds the green that shows of each pane.
- The main rule's claims are on `route` in mushrooms.stet and `find` in runs.stet, and their lemmas
  are in src/proofs/.
- A module's tests are beside it. They share two slow models, model.tests and sheets.tests, and read
  the SVG with player.tests and scene.tests. Those four are kept apart from the code that they check.
- The scripts in test/ run the built program, and drive Chromium through test/chromium.py.
  slow/frame_rate.py takes minutes, and is run by hand.
- NOTES.md has the rules that must always hold, and the choices that SPEC.md left open.
