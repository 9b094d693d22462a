# Reviews

## 2027-01-06, after `--turn`
**No bug found.**

What I tried, on the built program:
- 1,500 windows with 7,816 spores, most on or just beside a line, a junction or a circle, with and
  without `--turn`. I played each SVG against a model of my own. Every crossing had one mushroom, at
  most 0.65 mm from ring and chalk. First touches, the ring's pace, the glow, the scoreboard's
  changes and the report all agreed, and `--turn` changed no goal or winner.
- 8,000 seeds, over every `--turn` from 10 to 60. None failed. Nine turns of 60 s take 0.14 s to make.
- 5,600 frames of ninth turns in Chromium, some after a day of looping. Mushrooms were at most
  0.53 mm off. Their number differed from the crossings' in two frames, where the ring was within
  0.2 mm of a first touch or a junction, which the millimeter allows.
- By eye: hurried and resting turns, 18-18, full time, and both sides of the loop's seam.
- Odd options: the ends of each range, NaN, exponents, spaces, empty values and repeats.
- Saving through good, dangling and circular links, to a folder, a pipe and standard output, and six
  runs to one file at once. Printing to a full disk.

For the owner to decide:
1. **Should windows work when they're pasted into one web page?** A slide show in HTML might do that.
   Paste in the SVGs of `--spore 20,10 --turn 30` and `--spore 90,50 --turn 30`, and look at 5 s. The
   second shows the first's ring in place of its own, so its mushrooms stand on no ring, and its
   trails are in the wrong place. As separate files, each in an `iframe`, both are right. I haven't
   counted it as a bug, since README.md only says to open the file.
2. **Should the jewels behind the scoreboard shine?** With `--spore 20,10 --spore 11,34`, at 45 s,
   their halos show as five faint smudges under the board. They hide nothing.

## 2027-01-07, where the last review didn't look
**One small bug, in the look of the glass.** I found none in the mushrooms, the score or saving.

### Bug: a pane beside the center circle or a net can light out of step with the ring
- **Input:** `--seed 367`, at 6.51 s. Look at the small pane just outside the center circle, at 61.2,38.7.
- **Right answer:** it's dark until the ring reaches it at 6.80 s, and brightest at about 6.92 s.
  NOTES.md says that a pane lights "from when the ring reaches the part of it that can be seen", and
  is "brightest when the ring is halfway over that part".
- **What it did:** it began to brighten at 5.90 s, with the ring 5.4 m away. It was brightest at
  6.51 s, with the ring 1.7 m away, and was fading when the ring came.
- It can be late too. With `--seed 741`, the ring leaves the pane at 43.9,38.7 at 5.41 s, and the pane
  is brightest at 5.81 s. README.md says that it's "at its brightest before the ring has left".
- With `--seed 22`, the pane behind the left net, at -4.2,34.2, starts with the ring 2 m away.

I took what can be seen of these panes from Chromium's pixels. It's easy to miss, since the first two
show only half a square meter. Of seeds 1 to 1,000, 12 have a pane beside the center circle that
starts more than 3 m early.

What else I tried, on the built program:
- The colors at 363,000 first touches, corners and junctions, from 5,508 spores, most on or beside a
  marking or in line with one. All kept to NOTES.md, leaving aside runs under a millimeter long. Each
  flash and puff was in its place.
- Every pane's light in 300 windows of 1, 2 and 9 turns, usual, hurried and resting. The glass had no
  holes, no pane started late, and none was still lit after its turn. All of these windows were
  well-formed XML, with no repeated id, broken reference or keyframe out of order.
- Matches of nine for seeds -2,000 to 1,999. Spores spread evenly in every turn, and neighboring seeds
  share none. Ruby won 1,724 and amber 1,764.
- Chromium playing the file itself, unpaused, for two loops of a hurried match and two of one spore.
  Mushrooms were at most 0.42 mm off the ring.
- By eye: four windows in one page by `img`, `object` and a CSS background, which all play apart and
  so get around the last review's first question. Also wide and tall screens, the ring lying along
  the center circle, and a match with its animations taken out, which shows the empty pitch at 0-0.
- A save that's cut short, which keeps the old file, prints no report and exits with 1. Replacing a
  file keeps its permissions. Names of 255 bytes, with a newline or not in UTF-8, a closed standard
  output, `--out` with its name forgotten, decimal commas and the 64-bit ends of `--seed`.

For the owner to decide:
1. **Should a long match play as smoothly as a short one?** In Chromium with no GPU, at 1280 by 720,
   the first turn of `--seed 3` drew about 27 frames a second alone, 19 with `--match 3` and 10 with
   `--match 9`. It's the same game, and it keeps time, but it could look jerky in a slide show on a
   slow computer. I couldn't try a GPU or another browser.
