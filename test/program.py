# Runs the built program.
import os, subprocess
from pathlib import Path

# For scripts that are about files, and not about what's painted.
tiny_inputs = {
    "rig": "slots 4\nspeed 1 9\nlamp-width 1\nchannel-current 1\ncurrent-limit 9\narm 0 1",
    "picture": "circle 0 0 5",
    "timings": "9000000 9000000",
}


def write_inputs(rig, picture, timings):
    for name, text in [("rig", rig), ("picture", picture), ("timings", timings)]:
        Path(name).write_text(text)


def command(table, preview, *options, picture="picture"):
    """Returns the command line that reads those inputs and writes these outputs."""
    outputs = ["--table", table, "--preview", preview]
    return [os.environ["PROGRAM"], "rig", picture, "timings", *outputs, *options]


def run(rig, picture, timings, *options):
    """Writes out.slots and out.png, and returns the summary. Raises an error if the run fails."""
    write_inputs(rig, picture, timings)
    arguments = command("out.slots", "out.png", *options)
    return subprocess.run(arguments, check=True, capture_output=True, text=True).stdout
