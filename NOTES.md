# Notes

## Open questions
None.

## What must always hold
1. Every mushroom stands on both the ring and the chalk, at every moment of every turn and every
   loop. Within a millimeter is exact enough.
2. Every crossing of ring and chalk has its mushroom, and only one. A ring that lies along a circle
   doesn't cross it.
3. When the ring first touches a line, one ruby and one amber mushroom set off, and no mushroom
   changes color as it runs along a line or turns a corner.
4. In each turn, each goal starts to glow when its own first mushroom passes between its posts, and
   never before.
5. Only one ring is ever on the grass. It widens steadily, and clears the farthest corner before the
   next spore wakes. The loop has no jump.
6. The same seed, spores and `--turn` always give the same window. A spore's turn lasts as long, and
   plays the same game, as its window alone with the same `--turn`.
7. Only the goal that's lit first in a turn counts, or both if they light at the very same instant.
   It gives a point to each color that lights it.
8. At every moment until the score fades, the scoreboard shows just the goals that have counted so
   far, and agrees with the report.
9. The scoreboard never hides chalk or a mushroom.
10. With `--turn S`, every turn lasts exactly S seconds, wherever its spore lands.
11. `--turn` never changes the spores, the glass, which goals count or who wins.
12. A window looks the same beside different windows in one page as it does alone.
13. Every pane lights in step with the ring's passing over the green that shows of it.

## Other rules
- A mushroom stands on the crossing with its foot, and is drawn upright.
- A window has no script.
- At a junction, a mushroom that runs straight on keeps its color, and a single branch takes the
  color of the one that leads into it. Two that set off in opposite directions are ruby and amber.
- Where two mushrooms meet and the chalk leads on away from the spore, it still has a crossing, so
  one carries on. They both vanish only where it doesn't.
- If a ruby and an amber burst out between the posts, each lights half of the goal.
- A pane lights as a whole, and is dark again when the ring is 15 meters past the green that shows of
  it. One that shows no green never lights.
- A goal glows until its turn's last second or so, however long the turn, and then fades. Its
  football comes and goes with the glow.
- A ruby goal's glow doesn't muddy the grass, or hide ruby mushrooms.
- The center spot and the penalty spots are chalked as circles a meter wide, and get mushrooms like
  any other chalk. The nets and the border aren't chalk.
- The spore always takes a second to land, and is easy to see as it falls. Without `--turn`, the ring
  grows by 6 meters a second, so a turn lasts from 16 to 26 seconds. Each loop replays the same match.
- Play is never slowed. A turn with time to spare rests, with its goals glowing, its football showing
  and its lamp lit. The spore has faded by then, with its ring.
- A game that's too long for its `--turn` is sped up evenly after the landing, to end with the turn.
  The flashes, the puffs and the panes' light keep pace with the ring.
- A spore is placed to the nearest millimeter, and one off the pitch is refused.
- The seed's first, second and later spores depend on the seed alone. A placed spore takes the place
  of the seed's, so the third turn gets the seed's third spore unless a third is placed.
- If every spore is placed, the seed only changes the glass, which is cut once for the whole match.
- The scoreboard's numerals need no font, and can be read in a window 800 pixels wide.
- Only the lamp of the turn that's being played is lit, and none at full time.
- Full time lasts three seconds. The score shows for two, and in the third the scoreboard fades back
  to 0-0 and the first lamp. In a draw, each jewel shines in its own color.
- A jewel that the scoreboard hides gives no light.
- A window of one spore has no scoreboard, football or full time, but its report still has a score.
- The report lists only the goals that count, left before right. Its times run from the loop's start,
  to the nearest hundredth of a second, with halves rounded up.
- `--out` replaces a file that's already there. If saving fails, no report is printed.
