# Two arms of 48 lamps. The second is set half a pitch further out, to fill the first one's gaps.
strip 0    1.25 5 48
strip 180  3.75 5 48
lamp-width 2.5

slots 720
bits 8
turns clockwise
speed 900 1800

channel-current 20
idle-current 0.7
current-limit 2000
