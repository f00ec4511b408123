# spinarm
A row of RGB lamps on a spinning arm can paint a picture in the air, if each lamp changes color at just the right moments. spinarm is a command that works out those moments. You give it three text files: a *rig* that describes your lamps, a *picture* made of circles, polygons and lettering, and the *timings* of a simulated motor. It writes a table for the arm's firmware to play, and a PNG preview of what a viewer would see as the motor wanders.

Each lamp follows a circle, which is called its *ring*, and one turn is divided into equal *slots*. The table has a red, green and blue level for every lamp in every slot. Lamps near the hub have less area to light, so spinarm dims them until the disk looks even. If any slot would draw more current than you allow, it dims the whole picture until that slot fits, even if that leaves it dark.

## A first run
Build the program in the project's top folder:

    stet build -o tmp/spinarm

Then paste these commands, which write the three inputs and run it on them:

```sh
cat > tmp/first.rig <<'END'
# One arm of 32 lamps, the first 2.5 mm from the hub and each 2.5 mm from the next.
strip 0 2.5 2.5 32
lamp-width 2.5
slots 360
speed 900 1800
channel-current 20
current-limit 1000
END

cat > tmp/first.picture <<'END'
# A blue disk, with a yellow triangle and a white word on it.
color 2040c0
circle 0 0 85
color ffd040
polygon 0 70  -30 20  30 20
color ffffff
text 7 0 -35 40 "HI"
END

cat > tmp/first.timings <<'END'
# Eight turns at about 1,200 rpm, in microseconds.
50000 50000 50200 50400 50400 50200 50000 50000
END

tmp/spinarm tmp/first.rig tmp/first.picture tmp/first.timings \
  --table tmp/first.slots --preview tmp/first.png
```

That writes the table to tmp/first.slots and the preview to tmp/first.png, and prints this summary:

    table:   360 slots of 32 lamps, in 34,580 bytes
    current: at most 596 of 1000 mA, at 100% brightness
    motor:   lit in 7 of 8 turns, and within 1.5 degrees of upright

The second line gives the current of the heaviest slot, and 100% means that the limit didn't dim the picture. The third says how many turns were lit, and how far the picture leaned as the speed changed. The first turn is always dark, since its speed hasn't been measured yet.

## Options and exit codes
The preview is one long exposure of all the turns. With `--frames N`, it's a grid of N exposures in order. `--size N` sets a frame's width, which is otherwise 640 pixels. The six frames of this larger demo show the motor too slow, speeding up, wandering, in gusts, steady, and running away:

    tmp/spinarm demo/fan.rig demo/night.picture demo/wander.timings \
      --table tmp/night.slots --preview tmp/night.png --frames 6

If an output is standard output, as with `--table /dev/stdout`, the summary goes to standard error. For just the summary, use `--table /dev/null --preview /dev/null`. Naming any other one file for both outputs is refused, and so is an output that would overwrite an input.

The program exits with 1 for a mistake in a file, 2 for a wrong option or a file that can't be read, and 3 if an output or the summary can't be written.

## The three inputs
Each is plain text, and `#` begins a comment. Lengths are in mm from the hub, with x to the viewer's right and y up. Angles are in degrees, clockwise from straight up.

**The rig** lists the lamps in the order that they're wired. A lamp's angle is where it is when the sensor gives its one pulse a turn.

| Line | Meaning |
|-|-|
| `arm ANGLE RADIUS...` | Lamps at these radii. Repeat it, or `strip`, for more arms |
| `strip ANGLE FIRST PITCH COUNT` | Evenly spaced lamps. A negative pitch runs inward, and on through the hub |
| `dead N...` | These lamps have burnt out. See below |
| `lamp-width MM` | The width that one lamp lights. It reaches half of that to each side of its ring |
| `slots N` | Slots in a turn |
| `speed LOW HIGH` | The allowed range, in rpm |
| `channel-current MA` | What one color of one lamp draws at its top level |
| `current-limit MA` | The most that all the lamps may draw together |
| `idle-current MA` | What a dark lamp draws. The default is 0 |
| `bits N` | Bits for each color, from 1 to 8, which is the default |
| `turns clockwise` or `turns counterclockwise` | As the viewer sees it. The default is clockwise |

**The picture** is painted in order, so later shapes hide earlier ones.

| Line | Meaning |
|-|-|
| `color RRGGBB` | The sRGB color of the shapes that follow. It starts as white |
| `circle X Y RADIUS` | A filled circle |
| `polygon X Y X Y X Y...` | A filled polygon |
| `line PEN X Y X Y...` | A path drawn with a round pen that's PEN wide |
| `text PEN X Y HEIGHT "WORDS"` | Printable ASCII, centered on X Y, with capitals HEIGHT tall plus the pen's width. Write `\"` and `\\` for those two |
| `over PEN ANGLE ROOM INNER OUTER "WORDS"` | Words bent around the hub, reading clockwise with their tops outward. See below |
| `under PEN ANGLE ROOM INNER OUTER "WORDS"` | The same, reading counterclockwise with their tops toward the hub |

**The timings** are the length of each turn in microseconds, with spaces or new lines between them. They only affect the preview and the summary's `motor` line.

## How light is shared
Each ring has a *band* of the disk to light, and its lamps are dimmed in proportion to that band's area. The working lamps at one radius share a ring and its band, and rings that overlap meet halfway. A *chain* is a series of lamps, dead or not, each less than a lamp's width from the next. The bands at the two ends of a chain may be cut back, so that they don't make bright rims. The whole rule is in src/bands.stet.

Light is worked out in 32,768ths of full. Where it falls between two levels it's *dithered*, which means that some slots around the ring are rounded up and the rest down. So a dim color with few bits is lit in only some slots, and what's painted can round to dark with a thin pen, a dim color or few bits. With `bits 1`, even a 3 mm pen can lose a dot of bent words on demo/dozen.rig.

## Dead lamps
A lamp that has burnt out still passes data down the strip, so leave it in the rig and mark it:

    arm 0 25 50 100
    dead 2

Each N is a lamp's place in the wiring order, counting from 1. The line may come anywhere in the file, and more than once, and a lamp that's named twice counts once. The summary counts them:

    table:   360 slots of 3 lamps (1 dead), in 3,260 bytes

A dead lamp keeps its place in the table, with all three levels 0 in every slot. It gives no light in the preview, and still draws its idle current.
- **Brightness** is evened out among the working lamps, and is as high as they and the current limit allow. If a single arm's outermost lamp dies, the next can run at full. If a lamp shared its ring, the others there make up for it, and the rest of the picture may be dimmed to match.
- **Overlapping lamps** cover for a dead one. Where dead lamps leave a gap inside a chain, the working lamp on each side takes all of it that it can reach, up to halfway to the other. Dead lamps at the end of a chain just make it shorter. Every other edge of a band is where it would be with the dead lamps taken out.
- **The whole picture can be dimmed** by one dead lamp, on a single arm too, if its neighbor then has more to light than any lamp had before. The summary's brightness counts only the current limit's dimming, so it may still say 100%.
- **Bent words** skip a radius whose lamps are all dead, so that no stroke is lost. That can move them, or have them refused.

It's a mistake if the line has no number, if one isn't a whole number from 1 to the number of lamps in the whole rig, or if no lamp is left working.

## Bent words
With a dozen lamps, the strokes of straight text fall between the rings. `over` and `under` put each row of the font on a ring, as in demo/coin.picture:

    over 6 0 160 70 112 "ROUND"
    under 6 180 170 70 112 "we go"

![ROUND over the hub and "we go" under it, painted by twelve lamps](demo/coin.png)

That's the preview from:

    tmp/spinarm demo/dozen.rig demo/coin.picture demo/steady.timings \
      --table tmp/coin.slots --preview tmp/coin.png --size 360

The summary ends with a line for each, even if it's hidden:

    table:   360 slots of 12 lamps, in 12,980 bytes
    current: at most 189.734 of 500 mA, at 100% brightness
    motor:   lit in 39 of 40 turns, and within 0.0 degrees of upright
    words:   line 3 is on the rings from 70 to 112 mm, and takes 151.1 degrees
    words:   line 5 is on the rings from 70 to 112 mm, and takes 142.3 degrees

The font, pen, quoting and color are those of `text`. ANGLE is from -360 to 360, ROOM is above 0 and up to 360 degrees, and INNER and OUTER are from 0 to 100,000 mm. Those four have at most three decimals.
- **Rows.** A ring is a radius with a working lamp on any arm. INNER and OUTER each move to the nearest ring, the outer one on a tie, and capitals run between those two. The font's other rows are spread over the rings by count, and tails hang beyond the baseline by up to a third as many rings.
- **Columns** are a sixth of the capitals' height apart, measured halfway up. Each character is followed by a gap of two columns plus PEN. If that all takes more than ROOM, the columns are narrowed to fit, and the pen isn't. The words are centered on ANGLE, leaving out the last gap.
- **Strokes** are drawn flat and then bent, so an upright one covers the same angles on every ring.

It's a mistake if INNER is beyond OUTER, if there are fewer than seven rings from one to the other, if a tail has no ring, if columns would be less than a slot apart, or if WORDS is empty.

It's also a mistake, whatever the words are, if two of the capitals' seven rows would be on rings less than a quarter of `lamp-width` apart, since they'd run together. Exactly a quarter is allowed, and tails aren't checked. The message names the two rings.

## Playing the table
The file's layout is at the top of src/slot_table.stet. Levels are proportional to light, so send them to the lamps with no gamma curve.

The preview assumes firmware that works as src/controller.stet does. At each pulse it predicts the next turn's length, and sets a pace that ends the table just as the next pulse is due. It's dark until it has measured a turn, after a turn outside the allowed range, and as soon as a turn has taken too long.

## What's proved
`stet prove` shows that the statements below hold for every input. They start from the rig and the picture as they were read, and the next section lists what they leave out.
- **The table.** The saved bytes read back, by the layout in src/slot_table.stet, as exactly the levels that were worked out from that rig and that picture.
- **Current.** No slot in the saved table draws more than the limit, and the picture is dimmed no further than that needs. The peak that's worked out for the summary is at least what any slot draws.
- **No gap or doubled slot.** Given the arcs in which the shapes meet a ring, each angle gets the top shape's color once, even across the starting angle. In each slot, a working lamp has the light of just the stretch that it passes then, at any lamp angle and either way around.
- **Opposite arms.** With an even number of slots, two working lamps at one radius on opposite arms have the same levels in the saved table, half a turn apart. With an odd number their slots don't line up, but each still shows just the stretch that it passes.
- **Even brightness.** Every band gets the same light for its area, and one ring is dimmed only by the current limit. Bands never overlap, lie within their lamps' reach, and are at least as wide as what those lamps alone light. So a ring that overlaps no other has exactly the band that it sweeps. Each level is less than one level from the light that was worked out for it.
- **Dithering.** Each run checks the order in which a ring's slots are rounded up, and tries another if the check fails. In an order that passes, the step from one slot that's rounded up to the next is at most four times what an even spread would give, even across the starting angle.
- **Dead lamps.** In the saved table, a dead lamp has all three levels 0 in every slot, and its idle current counts toward the limit. Every working lamp keeps its place and paints its own ring, and light is shared among the working lamps alone. Between two working rings in one chain, each one's band goes as far as its lamps reach, up to halfway to the other.
- **Bent words.** INNER and OUTER move to the nearest rings. They're refused exactly when they're reversed, span fewer than seven rings, or would put two of the capitals' rows less than a quarter of a lamp's width apart. Each row that's used has a ring of its own, in order. In words that are accepted, every end and corner is painted in its column on its row's ring, unless a later shape hides it. The strokes stay within ROOM, centered on ANGLE, and columns are at least a slot apart. The other statements here hold for bent words as for any shape.
- **Your files.** Nothing is saved until all three inputs have been read without a mistake. Each output, unless it's /dev/null, is checked not to be one of the inputs before it's saved.

The next two are proved of src/controller.stet, so they hold only for firmware that works as it does.
- **Speed.** The lamps are lit exactly when the last turn's speed was allowed and this turn isn't already too slow. So the first turn that's too fast is still lit. The table's header allows exactly the turns whose speed the rig allows.
- **Upright.** While the lamps are lit, the controller stays on its slot or moves to the next, and a pulse doesn't change the slot. Whatever came before, after three turns at one allowed speed, the next such turn has every slot in its place. In any turn, the picture leans by no more than the tilt that's worked out for that turn, plus one slot.

Indexes, sums and ranges that aren't proved safe are checked at run time, and the proofs say nothing about a run that such a check stops.

## What's only tested
`stet test --scripts` tries the following on examples and on generated inputs. None of it is proved.
- **Reading and showing.** Reading the three files is only tested, and that includes the colors, the font and which lamps a `dead` line marks. So are printing the summary and drawing the preview.
- **Shapes.** Tests check where each shape meets a ring, and that no circle, polygon, line or straight text is left out. They compare the geometry with plain point-by-point versions, even with corners that differ only in their last digits.
- **Even brightness.** Tests check how far the ends of a chain are cut back, and compare overlapping lamps with a model that knows nothing of the bands. In the layouts tried, what a lamp sweeps is on average 0.4 to 1.3 times as bright as it should be, and the middle of a strip is even if its pitch divides the lamps' width. Stripes can be further off, which the preview shows.
- **Dithering.** Tests check that an order which passes is found for every number of slots, that the levels on a ring of one color follow it, and that they average out to the right light. That matters most with few bits, where one level is a large error.
- **Dead lamps.** Tests check that only the edges of bands that face a gap in a chain differ from what they'd be with the dead lamps taken out.
- **Bent words.** Tests check that words are set on the rig's working rings with the numbers from their line, and that their strokes go into the picture in their color and with nothing added. They also check which rings the rows other than the baseline and the top get, the widths of the columns and the pen, what's painted between the corners, and that words aren't refused needlessly for a tail or their columns.
- **Your files.** Tests check that the preview doesn't replace the table, and that a failing disk leaves each output whole, either old or new.
- **Upright.** Tests check that the tilt isn't overstated, and how small it stays while the speed changes.

The scripts in test/ run the built program, and read its table and PNG back with a separate reader. They check tables against the numbers in their rig files, bent words against a plain model, and previews against their tables. They also run this page's examples. No real firmware has been tried.

## Size and speed
A table holds up to 65,535 slots and 65,535 lamps, as memory allows: a run takes about 45 bytes for each lamp in each slot, counting at least four slots for each pixel of `--size`. The preview takes about 6 more for each pixel of all its frames, and is slower the more lamps overlap. On four cores, 144 lamps in 1,024 slots take 0.02 s. 1,024 lamps in 8,192 slots take 0.2 s, or 0.6 s with 100,000 shapes.
