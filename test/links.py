#!/usr/bin/env python3
# An output that's a link to an input is refused, and nothing is written.
import os, subprocess
from pathlib import Path
from program import command, tiny_inputs, write_inputs

write_inputs(**tiny_inputs)

for name, text in tiny_inputs.items():
    for make_link in [os.symlink, os.link]:
        make_link(name, "link")
        for table, preview in [("link", "out"), ("out", "link")]:
            done = subprocess.run(command(table, preview), capture_output=True, text=True)
            assert done.returncode == 2, done
            assert done.stderr == f"spinarm: writing link would overwrite {name}\n", done
            assert Path(name).read_text() == text and not Path("out").exists()
        os.remove("link")
