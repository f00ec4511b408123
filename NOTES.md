# Notes

## Open questions about the spec
SPEC.md is a brief, so these were decided here.
- **Should a slot that would draw too much be dimmed alone?** No. That would leave dark wedges, so the whole picture is dimmed until its heaviest slot fits.
- **What is the "measured speed"?** The rig has one sensor that gives a pulse each turn, so it's the length of the last whole turn. A turn that has already outlasted the slowest allowed one counts as too slow, without waiting for its pulse. A turn that's too fast can't be known until it has ended, so that one turn is still lit.
- **What happens at the starting angle when a pulse comes early or late?** The slots go on in order, and their pace changes to make up the difference over the next turn. Jumping back to slot 0 would straighten the picture sooner, but would skip or repeat slots.
- **Should the controller learn the motor's trend while it's dark?** It doesn't, so a motor that comes into range while gaining 3% a turn leans by about 12 degrees for its first few lit turns. Using the dark turns would remove most of that, but would guess worse just after a stall.
- **How even must overlapping lamps look?** Each lamp is dimmed by its share of the area, which is right on average. Lamps that are 5 mm wide and 3.5 mm apart still leave stripes of 0.7 and 1.4 times, which no levels could remove. The dim hub and rim of a crowd could be partly made up for, but a brighter rim would cost brightness everywhere else.
- **Should a shape that lies between two lamps' centers be shown?** It isn't, and there's no warning. With lamps 10 mm apart, a dot that's 9.8 mm wide can vanish. Cutting each band at several radii would show it dimly, and would soften every edge.
- **Should the preview weigh turns by their length?** It doesn't, so a stall of 10 s among 200 short turns hardly dims it, though that's half of the time. Weighing by time would match a camera, and would let one stall hide the picture.
- **Should a limit that leaves every lamp dark be refused?** It isn't. With one bit, a limit below one white lamp gives a white picture a dark table, and only the summary's current says so.

## Rules that must always hold
1. No slot draws more than the current limit.
2. The lights are dark whenever the measured speed is outside the allowed range, or hasn't been measured yet.
3. A shape that crosses the starting angle has no gap and no doubled slot.
4. Lamps on opposite arms paint the same picture, upright and not mirrored.
5. The picture stays upright as the speed varies, and comes back upright after a jolt.
6. One color looks equally bright from the center to the rim.
7. A mistake in my files is reported with its line, and never costs me a file.

## Other rules
- A lamp sees only the circle that its center follows, so a shape that lies between two lamps' rings isn't shown.
- A slot that a shape only partly covers gets that part of its light.
- A lamp's brightness goes by the area that it alone has to light. Lamps at one radius share it, and so do lamps that overlap. The dark between lamps that don't touch isn't made up for.
- Where lamps overlap, their light fades out over a lamp's width at the edge of the group, and falls to about 0.4 at the hub. If their pitch doesn't divide their width, they leave stripes, one up to twice as bright as the next. The preview shows all of that, except that nothing in it is brighter than white.
- Light that falls between two levels is dithered around the ring, so a dim color with few bits is lit in only some slots. Light is kept in 32,768ths of full, so a very dim color close to the hub can round to dark.
- With an odd number of slots, opposite arms are half a slot out of step, so their edges are shaded differently.
- A polygon that crosses itself fills all that it winds around.
- The summary's tilt is rounded to the nearest tenth of a degree, and leaves out the width of a slot.
- Both ends of the speed range are allowed.
- After a spell in the dark, the table starts again from slot 0. If the motor is still speeding up, the picture leans for the few turns that it takes to learn the trend.
- A rig is refused if its dark lamps alone are over the limit, if a slot would last under 2 microseconds at its top speed, or if no whole number of microseconds is an allowed turn. Those are reported at the `idle-current`, `slots` and `speed` lines. Only something that was left out has no line.
- A rig's numbers have at most three decimals, and none is rounded. Lengths go up to 100 m, currents to 1,000 A and speeds to 1,000,000 rpm.
- In the preview, every turn counts equally, and dark turns dim their frame. That includes the first, which is always dark. White is the most that the rig could show evenly with no current limit.
- A byte that isn't UTF-8 is a mistake on its line, even in a comment. So is a CR in the middle of a comment, since lines end with LF or CR LF.
- Nothing is written if an input has a mistake, or if an output is one of the inputs. Each output is replaced whole. The table is written first, and stays if the preview then can't be written.
