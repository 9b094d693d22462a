# Notes

## Open questions
- **Does the second goal glow too?** "The first to pass between the posts sets that goal glowing"
  could mean one goal in a match. Here each goal is lit by its own first mushroom, so both glow in
  the end.
- **What if the ring lies along the chalk?** A spore at the very center of a chalk circle makes a
  ring that covers it for an instant and never crosses it. Here that circle gets no mushrooms.
- **How exact is "exactly"?** An SVG animation moves in straight steps between keyframes. Here the
  steps keep within a millimeter of the ring and the chalk, on a pitch 105 meters long. Where the
  two all but lie along each other, as just after a first touch, that can be some 15 cm along the
  chalk from the true crossing, or about a pixel. Closer would take more keyframes and a larger file.

## What must always hold
1. Every mushroom stands on both the ring and the chalk, at every moment.
2. Every crossing of ring and chalk has its mushroom, and only one.
3. When the ring first touches a line, one ruby and one amber mushroom set off, and no mushroom
   changes color as it runs along a line or turns a corner.
4. A goal starts to glow when the first mushroom passes between its posts, and never before.
5. The ring widens steadily and clears the farthest corner before the next spore wakes, so the loop
   has no jump.
6. The same seed and spore always give the same window.

## Other rules
- A mushroom stands on the crossing with its foot, and is drawn upright.
- At a junction, a mushroom that runs straight on keeps its color, and a single branch takes the
  color of the one that leads into it. Two that set off in opposite directions are ruby and amber.
- Where two mushrooms meet and the chalk leads on away from the spore, it still has a crossing, so
  one carries on. They both vanish only where it doesn't.
- If a ruby and an amber burst out between the posts, both score, and each lights half of the goal.
- A pane lights as a whole, from when the ring reaches the part of it that can be seen. It's
  brightest when the ring is halfway over that part, and dark again when the ring is 15 meters past.
- A goal glows until the loop's last second or so, and then fades.
- The center spot and the penalty spots are chalked as circles a meter wide, and get mushrooms like
  any other chalk. The nets and the border aren't chalk.
- The spore takes a second to land, and the ring grows by 6 meters a second. So a loop lasts from 16
  to 26 seconds, and each loop replays the same game.
- A spore is placed to the nearest millimeter, and one off the pitch is refused.
- With `--spore`, the seed only changes the glass.
- `--out` replaces a file that's already there.
