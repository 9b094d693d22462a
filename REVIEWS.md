# Reviews

## 2027-01-06, after `--turn`
**No bug found.**

What I tried, on the built program:
- 1,500 windows with 7,816 spores, most on or just beside a line, a junction or a circle, with and
  without `--turn`. I played each SVG against a model of my own. Every crossing had one mushroom, at
  most 0.65 mm from ring and chalk. First touches, the ring's pace, the glow, the scoreboard's
  changes and the report all agreed, and `--turn` changed no goal or winner.
- 8,000 seeds, over every `--turn` from 10 to 60. None failed. Nine turns of 60 s take 0.14 s to make.
- 5,600 frames of ninth turns in Chromium, some after a day of looping. Mushrooms were at most
  0.53 mm off. Their number differed from the crossings' in two frames, where the ring was within
  0.2 mm of a first touch or a junction, which the millimeter allows.
- By eye: hurried and resting turns, 18-18, full time, and both sides of the loop's seam.
- Odd options: the ends of each range, NaN, exponents, spaces, empty values and repeats.
- Saving through good, dangling and circular links, to a folder, a pipe and standard output, and six
  runs to one file at once. Printing to a full disk.

For the owner to decide:
1. **Should windows work when they're pasted into one web page?** A slide show in HTML might do that.
   Paste in the SVGs of `--spore 20,10 --turn 30` and `--spore 90,50 --turn 30`, and look at 5 s. The
   second shows the first's ring in place of its own, so its mushrooms stand on no ring, and its
   trails are in the wrong place. As separate files, each in an `iframe`, both are right. I haven't
   counted it as a bug, since README.md only says to open the file.
2. **Should the jewels behind the scoreboard shine?** With `--spore 20,10 --spore 11,34`, at 45 s,
   their halos show as five faint smudges under the board. They hide nothing.
