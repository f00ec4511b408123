#!/bin/sh
# Runs the built program, $PROGRAM, in an empty folder.
set -e

printf 'slots 4\nspeed 600 1800\nlamp-width 5\nchannel-current 20\ncurrent-limit 60\narm 0 40\n' > rig
echo 'circle 0 0 50' > picture
echo 50000 50000 > timings
"$PROGRAM" rig picture timings --table out --preview view.png > summary
grep -q 'at most 60 of 60 mA' summary
[ "$(wc -c < out)" -eq 32 ]
"$PROGRAM" --help | grep -q usage
