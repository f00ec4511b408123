# Notes

## Open questions about the spec
SPEC.md is a brief, so these were decided here.
- **Should a slot that would draw too much be dimmed alone?** No. That would leave dark wedges, so the whole picture is dimmed until its heaviest slot fits.
- **What is the "measured speed"?** The rig has one sensor that gives a pulse each turn, so it's the length of the last whole turn. A turn that has already outlasted the slowest allowed one counts as too slow, without waiting for its pulse. A turn that's too fast can't be known until it has ended, so that one turn is still lit.
- **What happens at the starting angle when a pulse comes early or late?** The slots go on in order, and their pace changes to make up the difference over the next turn. Jumping back to slot 0 would straighten the picture sooner, but would skip or repeat slots.

## Rules that must always hold
1. No slot draws more than the current limit.
2. The lights are dark whenever the measured speed is outside the allowed range, or hasn't been measured yet.
3. A shape that crosses the starting angle has no gap and no doubled slot.
4. Lamps on opposite arms paint the same picture, upright and not mirrored.
5. The picture stays upright as the speed varies, and comes back upright after a jolt.
6. One color looks equally bright from the center to the rim.
7. A mistake in my files is reported with its line, and never costs me a file.
