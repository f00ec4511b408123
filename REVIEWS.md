# Reviews

## 2027-01-09, after dead lamps (8645345)
One bug, and it's a mild one. Nothing panicked, lost a file, went over the current limit or lit a dead lamp.

### Bug: lamps that overlap a dead one don't take over its band
The rig is below, the picture is `circle 0 0 200`, and the timings are `50000 50000`. Run it with `--frames 2 --size 1248`.

    strip 0 50 2.5 40
    dead 15
    lamp-width 5
    slots 360
    speed 900 1800
    channel-current 20
    current-limit 2000

**The right answer.** NOTES.md says that "lamps that overlap a dead one take over what they can reach of its band". Lamp 15's band is 83.75 to 86.25 mm. Lamps 14 and 16, at 82.5 and 87.5 mm, both reach to 85 mm, so they can take all of it. Their bands should grow by half, and their levels go to about 205 and 214.

**What it did.** Their levels are 147 or 148, and 151 or 152. That's hardly changed from about 139 and 148 with no lamp dead. The lit frame of the preview has a gray ring from 82.5 to 87.5 mm, at c1c1c1 to bfbfbf, which is about half of white's light. With a pitch of 2.499 the rule is kept: the levels are 205 and 214, and the ring is e1e1e1, or three quarters. A pitch of 2 keeps it too. A pitch of 3.5 doesn't: the neighbors go from 129 and 139 to just 132 and 140.

### For the owner to decide
README.md or NOTES.md allows each of these, and each run exits with 0 and no warning.
1. **One dead lamp can halve the whole picture, while the summary says "100% brightness".** With `strip 0 50 10 6`, `strip 180 50 10 6`, `lamp-width 5` and `dead 6`, a white disk's innermost level falls from 128 to 64. The preview's white is scaled to match, so it doesn't show the loss. It also happens on a single arm whose lamps overlap: in the rig above, `dead 39` takes lamp 12 from 131 to 67, though `dead 40` dims nothing.
2. **With few bits, an ordinary pen can lose a dot of bent words.** On demo/dozen.rig with `bits 1`, `over 3 40 160 70 112 "."` gives a wholly dark table. Of 72 angles tried, the dot was lost at 7 with that 3 mm pen, at 21 with a 2 mm pen, and at none with a 6 mm pen. Rule 8 is kept only in that the dot is painted before it's rounded.
3. **A current limit can leave the whole table dark.** demo/dozen.rig with `bits 1` and `current-limit 60` shows nothing of `circle 0 0 200`. The summary's "0% brightness" is the only sign.
4. **A shape between two rings vanishes,** even if it lies within what the lamps' width sweeps. `circle 0 73.5 3` on demo/dozen.rig gives a dark table.
5. **The first turn that's too fast is lit.** On demo/dozen.rig, whose top speed is 1,800 rpm, `50000 50000 50000 10000 10000 50000` lights the first turn at 6,000 rpm. One pulse a turn can't tell sooner.

Two refusals are needless, but harmless. `--table /dev/null --preview /dev/null`, to get just the summary, fails with "writing /dev/null would overwrite /dev/null". A named pipe or `>(…)` isn't accepted as an output, though /dev/stdout is.

### What was tried
- **Flat shapes:** 6,053 drawn pictures against a separate point-by-point model, on a grid that puts corners and edges on the rings and the hub. They had both directions, 1 to 36 slots and dead lamps. None differed.
- **Bent words:** about 23,000 runs with extreme pens, rooms, radii, bits, currents and timings, of which 2,195 were accepted. Every glyph was looked at in a preview, straight, over and under.
- **Odd text:** commas, signs, exponents, `nan`, the tiniest and largest numbers, odd `dead` lines, a byte-order mark with CR LF, and a rig that's cut short, doubled or given as the picture.
- **Files:** hard, soft and dangling links, folders, pipes, a full device, appending to standard output, the table piped back in as a rig, and six runs writing the same outputs at once.
- **Size:** 65,535 lamps in 1,024 slots (6 s, 5 GB), 65,535 slots, a polygon of 500,000 corners, a line through 100,000 points, 2,000 frames and `--size 12000`. The slowest was a million turns, at 18 s.
