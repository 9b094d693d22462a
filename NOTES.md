# Notes

## What must always hold
1. Every mushroom stands on both the ring and the chalk, and every crossing of the two has exactly
   one mushroom, at every moment of every turn and every loop. Within a millimeter is exact enough. A
   ring that lies along a circle doesn't cross it.
2. When the ring first touches a line, one ruby and one amber mushroom set off, and no mushroom
   changes color as it runs along a line or turns a corner.
3. In each turn, each goal starts to glow when its own first mushroom passes between its posts, and
   never before. Only the goal that's lit first counts, or both if they light at the very same
   instant. It gives a point to each color that lights it.
4. Only one ring is ever on the grass. It widens steadily, and clears the farthest corner before the
   next spore wakes. Each loop replays the same match, with no jump.
5. The same seed, spores and `--turn` always give the same window, which looks the same beside
   different windows in one page as it does alone.
6. A spore's turn lasts as long, and plays the same game, as its window alone with the same `--turn`.
7. With `--turn S`, every turn lasts exactly S seconds, wherever its spore lands. That never changes
   the spores, the glass, which goals count or who wins.
8. At every moment until the score fades, the scoreboard shows just the goals that have counted so
   far, and agrees with the report. It never hides chalk or a mushroom.
9. Every pane lights in step with the ring's passing over the green that shows of it.

## Other rules
- A spore is placed to the nearest millimeter, and one off the pitch is refused.
- The seed's first, second and later spores depend on the seed alone, so the third turn gets the
  seed's third spore unless a third is placed. The glass is cut once for the whole match, and is all
  that the seed changes if every spore is placed.
- The spore is easy to see as it falls, and fades with its ring.
- The center spot and the penalty spots are chalked as circles a meter wide, and get mushrooms like
  any other chalk. The nets and the border aren't chalk.
- A mushroom stands on the crossing with its foot, and is drawn upright.
- At a junction, a mushroom that runs straight on keeps its color, and a single branch takes the
  color of the one that leads into it. Two that set off in opposite directions are ruby and amber.
  Two that meet both vanish, unless the chalk leads on away from the spore, when one carries on.
- A pane lights as a whole, and is dark again when the ring is 15 meters past the green that shows of
  it. One that shows no green never lights.
- In a game that's sped up, the flashes, the puffs and the panes' light keep pace with the ring.
- If a ruby and an amber burst out between the posts, each lights half of the goal.
- A goal glows until its turn's last second or so, even in a turn that rests, and then fades. Its
  football comes and goes with the glow.
- A ruby goal's glow doesn't muddy the grass, or hide ruby mushrooms.
- The scoreboard's numerals need no font, and can be read in a window 800 pixels wide.
- A lamp is lit for the whole of its own turn, and none at full time.
- The score shows for two seconds of full time, and in the third the scoreboard fades back to 0-0 and
  the first lamp. In a draw, each jewel shines in its own color. One that the scoreboard hides gives
  no light.
- The report lists only the goals that count, left before right, and has a score even for one spore.
  Its times run from the loop's start, to the nearest hundredth of a second, with halves rounded up.
- A window has no script.
- `--out` replaces a file that's already there. If saving fails, no report is printed.
