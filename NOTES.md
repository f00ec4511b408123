# Notes

## Open questions about the spec
None.

## Rules that must always hold
1. No slot draws more than the current limit.
2. The lights are dark whenever the measured speed is outside the allowed range, or hasn't been measured yet.
3. A shape lights all the arcs that it covers and no others, with no gap and no doubled slot, even across the starting angle and however close together its corners are.
4. Working lamps on opposite arms paint the same picture, upright and not mirrored.
5. The picture stays upright as the speed varies, and comes back upright after a jolt.
6. One color looks equally bright from the center to the rim, all the way around a ring, and beside a dead lamp as far as its neighbors reach.
7. A mistake in my files is reported with its line, and never costs me a file.
8. No stroke of bent words is lost between rings. Each end and corner is painted on a ring, unless a later shape hides it, or the line is refused.
9. Bent words stay within ROOM, centered on ANGLE, so they never run into themselves.
10. Every rule for other shapes holds for bent words, across the starting angle, on every arm, and whichever way the arm turns.
11. A dead lamp is dark in every slot, and every working lamp keeps its place in the table and goes on painting the picture.

## Other rules
Shapes and light:
- A lamp sees only the circle that its center follows, so a shape that lies between two rings isn't shown.
- A slot that a shape only partly covers gets that part of its light.
- A polygon that crosses itself fills all that it winds around.
- Where lamps overlap, their light fades out over a lamp's width at the edge of the area that they light, and falls to about 0.4 at the hub. If their pitch doesn't divide their width, one stripe can be up to twice as bright as the next.

Bent words:
- Row K, from -2 to 6, is K×N/6 rings from the baseline if the capitals' top is N, with halves rounded toward the top. A lamp on the hub counts as a ring.
- A wide pen also paints the rings that it reaches beyond the rows. A ring that's exactly half a pen from a stroke is dark, on either side of the stroke.
- Words that are only spaces aren't empty. They paint nothing, and have their line in the summary. Spaces at either end count when words are centered.
- Rows that are too close are reported before any mistake in the words themselves. If several pairs are, it's the one nearest the baseline.

The motor:
- Both ends of the speed range are allowed.
- After a spell in the dark, the table starts again from slot 0. The controller doesn't learn the trend while it's dark, so if the motor is still speeding up, the picture leans for the few turns that it takes to learn the trend.

The summary and the preview:
- The summary's tilt is rounded to the nearest tenth of a degree, and leaves out the width of a slot.
- In the summary, bent words' rings are those of the capitals, without the tails, and half a tenth of a degree rounds up.
- In the preview, every turn counts equally, however long it is, and dark turns dim their frame. White is the most that the working lamps could show evenly with no current limit, and nothing is shown brighter.
- The preview's disk keeps its size when the outermost lamp dies.

Inputs and outputs:
- A rig's numbers have at most three decimals, and none is rounded. Lengths go up to 100 m, currents to 1,000 A and speeds to 1,000,000 rpm.
- A rig is refused if its dark lamps alone are over the limit, if a slot would last under 2 microseconds at its top speed, or if no whole number of microseconds is an allowed turn. Those are reported at the `idle-current`, `slots` and `speed` lines. Only something that was left out has no line.
- A `dead` line is checked against the number of lamps once the whole rig has been read, so a mistake on a later line, or a rig with no lamps, may be reported first.
- A byte that isn't UTF-8 is a mistake on its line, even in a comment. So is a CR in the middle of a comment, since lines end with LF or CR LF.
- If either output is one of the inputs, neither is written. /dev/null doesn't count, by any name, so it may also be read as an empty picture.
- The table is written first, and stays if the preview then can't be written.
