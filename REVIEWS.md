# Reviews

## 2027-01-09, after dead lamps (8645345)
One bug, and it's a mild one. Nothing panicked, lost a file, went over the current limit or lit a dead lamp.

### Bug: lamps that overlap a dead one don't take over its band
The rig is below, the picture is `circle 0 0 200`, and the timings are `50000 50000`. Run it with `--frames 2 --size 1248`.

    strip 0 50 2.5 40
    dead 15
    lamp-width 5
    slots 360
    speed 900 1800
    channel-current 20
    current-limit 2000

**The right answer.** NOTES.md says that "lamps that overlap a dead one take over what they can reach of its band". Lamp 15's band is 83.75 to 86.25 mm. Lamps 14 and 16, at 82.5 and 87.5 mm, both reach to 85 mm, so they can take all of it. Their bands should grow by half, and their levels go to about 205 and 214.

**What it did.** Their levels are 147 or 148, and 151 or 152. That's hardly changed from about 139 and 148 with no lamp dead. The lit frame of the preview has a gray ring from 82.5 to 87.5 mm, at c1c1c1 to bfbfbf, which is about half of white's light. With a pitch of 2.499 the rule is kept: the levels are 205 and 214, and the ring is e1e1e1, or three quarters. A pitch of 2 keeps it too. A pitch of 3.5 doesn't: the neighbors go from 129 and 139 to just 132 and 140.

### For the owner to decide
README.md or NOTES.md allows each of these, and each run exits with 0 and no warning.
1. **One dead lamp can halve the whole picture, while the summary says "100% brightness".** With `strip 0 50 10 6`, `strip 180 50 10 6`, `lamp-width 5` and `dead 6`, a white disk's innermost level falls from 128 to 64. The preview's white is scaled to match, so it doesn't show the loss. It also happens on a single arm whose lamps overlap: in the rig above, `dead 39` takes lamp 12 from 131 to 67, though `dead 40` dims nothing.
2. **With few bits, an ordinary pen can lose a dot of bent words.** On demo/dozen.rig with `bits 1`, `over 3 40 160 70 112 "."` gives a wholly dark table. Of 72 angles tried, the dot was lost at 7 with that 3 mm pen, at 21 with a 2 mm pen, and at none with a 6 mm pen. Rule 8 is kept only in that the dot is painted before it's rounded.
3. **A current limit can leave the whole table dark.** demo/dozen.rig with `bits 1` and `current-limit 60` shows nothing of `circle 0 0 200`. The summary's "0% brightness" is the only sign.
4. **A shape between two rings vanishes,** even if it lies within what the lamps' width sweeps. `circle 0 73.5 3` on demo/dozen.rig gives a dark table.
5. **The first turn that's too fast is lit.** On demo/dozen.rig, whose top speed is 1,800 rpm, `50000 50000 50000 10000 10000 50000` lights the first turn at 6,000 rpm. One pulse a turn can't tell sooner.

Two refusals are needless, but harmless. `--table /dev/null --preview /dev/null`, to get just the summary, fails with "writing /dev/null would overwrite /dev/null". A named pipe or `>(…)` isn't accepted as an output, though /dev/stdout is.

### What was tried
- **Flat shapes:** 6,053 drawn pictures against a separate point-by-point model, on a grid that puts corners and edges on the rings and the hub. They had both directions, 1 to 36 slots and dead lamps. None differed.
- **Bent words:** about 23,000 runs with extreme pens, rooms, radii, bits, currents and timings, of which 2,195 were accepted. Every glyph was looked at in a preview, straight, over and under.
- **Odd text:** commas, signs, exponents, `nan`, the tiniest and largest numbers, odd `dead` lines, a byte-order mark with CR LF, and a rig that's cut short, doubled or given as the picture.
- **Files:** hard, soft and dangling links, folders, pipes, a full device, appending to standard output, the table piped back in as a rig, and six runs writing the same outputs at once.
- **Size:** 65,535 lamps in 1,024 slots (6 s, 5 GB), 65,535 slots, a polygon of 500,000 corners, a line through 100,000 points, 2,000 frames and `--size 12000`. The slowest was a million turns, at 18 s.

## 2027-01-09, a second look at the same program (b0a4d94)
One new bug, which is rare but gives a wrong picture with no warning. The bug above is still open. Nothing panicked or lost a file.

### Bug: a polygon that ends almost where it began can gain or lose an arc
Scripts often close an outline by going a full turn, so the last corner differs from the first only in its last digits. It goes wrong for some such corners that lie on a ring, as when a shape is sized to the outermost lamp. Use demo/dozen.rig and demo/steady.timings with either of these one-line pictures. The corner is 126 mm from the hub, on lamp 12's ring.

    polygon 49.63668060845986 115.81105274615953  0 0  100 0  49.63668060845984 115.81105274615955

    polygon 49.63668060845986 115.81105274615953  0 200  200 200  200 0  100 0  49.63668060845984 115.81105274615955

**The right answer.** The first is a triangle that touches that ring only at its tip, so lamp 12 should be dark in every slot. The second covers the ring from 23.2 to 90 degrees, so lamp 12 should be at 255 in slots 24 to 43, counting from 0. An exact point-in-polygon check agrees. The program gives those answers too if the last corner is left out, or if the numbers are rounded to 12 decimals.

**What it did.** For the first, lamp 12 is lit in slots 23 to 44, nearly all at 250 or 251. That's a white arc of 21 degrees, or 46 mm, outside the triangle. Its current also dims the whole picture, to "98% brightness". For the second, lamp 12 is 0 in slots 23 to 43, which leaves a gap of 21 degrees in a filled shape. Both exit with 0.

**How often.** Of 19,440 regular polygons that Python printed in full, each with its corners on a ring of that rig and turned by a whole number of degrees, 56 changed when the closing corner was left out. Stars go wrong too. The longest false arc seen was 25 degrees, on demo/fan.rig.

### For the owner to decide
README.md or NOTES.md allows each of these, and each run exits with 0 and no warning.
1. **With some slot counts, dithering puts all of a dim ring's light on one side.** On demo/fan.rig with `slots 1000` and `bits 1`, `color 202020` and `circle 0 0 300` light lamp 96 in 14 slots, with a dark stretch of 262 degrees. Spread evenly, they'd be 26 degrees apart. Over three dim grays, the worst gap was 12 times the even one with 1,000 slots, 7 times with 512, 5 with 1,024, and under 2 with 256 or 500.
2. **Rings that almost coincide count as separate rows for bent words.** Add `strip 180 49.1 7 12` to demo/dozen.rig, and `over 3 0 160 70 91 "BEES"` is accepted. Its rows run together in pairs, so each E loses a gap and the B looks like an O. With 49 in place of 49.1, it's refused for having only four rings.
3. **One stop or one false pulse hides the tilt of the whole run.** The summary says "within 180.0 degrees of upright" for twenty turns of 50000 and then one of 2000000, though only the start of that last turn is lit.

### What was tried
- **Corners off the grid:** about 21,000 regular polygons and a few stars with their corners on rings, each with and without its closing corner.
- **The motor:** 400 drawn runs with jitter, missed and false pulses and stalls, in both directions, against a separate model of the controller. The count of lit turns and the tilt matched, and so did the preview, to within a pixel or two at edges.
- **Brightness:** 25 layouts, with strips mounted off center through the hub, unequal arms, and three or four arms at almost the same radii. What a lamp sweeps was 0.79 to 1.09 times as bright as the median lamp's, which is within what README.md says.
- **The command line:** options reordered, repeated, empty and out of range, closed streams, /dev/stdin as an input that an output would replace, long and non-UTF-8 names, and the outputs' permissions.
- **Size,** on 1,024 lamps in 8,192 slots: an hour of jittery turns, 100,000 nested circles, 262,144 colored squares, a star of 100,000 corners and 120,000 letters each took under 4 s. The slowest was 1,200 frames, at 60 s even with `--size 64`.
