# One arm of a dozen lamps, which is too few for straight text.
strip 0 49 7 12
lamp-width 7

slots 360
speed 900 1800

channel-current 20
idle-current 0.7
current-limit 500
