#!/usr/bin/env python3
# An output that's a link to an input is refused, and nothing is written.
import os, subprocess
from pathlib import Path

inputs = {
    "rig": "slots 4\nspeed 1 9\nlamp-width 1\nchannel-current 1\ncurrent-limit 9\narm 0 1",
    "picture": "circle 0 0 5",
    "timings": "9000000 9000000",
}
for name, text in inputs.items():
    Path(name).write_text(text)

for name in inputs:
    for make_link in [os.symlink, os.link]:
        make_link(name, "link")
        for table, preview in [("link", "out"), ("out", "link")]:
            command = [os.environ["PROGRAM"], *inputs, "--table", table, "--preview", preview]
            done = subprocess.run(command, capture_output=True, text=True)
            assert done.returncode == 2, done
            assert done.stderr == f"spinarm: writing link would overwrite {name}\n", done
            assert Path(name).read_text() == inputs[name] and not Path("out").exists()
        os.remove("link")
