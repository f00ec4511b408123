#!/usr/bin/env python3
# An output that's a link to an input is refused, and nothing is written. However the files are
# named, a run is refused only if something would be overwritten.
import itertools, os, subprocess
from pathlib import Path

inputs = {
    "rig": "slots 4\nspeed 1 9\nlamp-width 1\nchannel-current 1\ncurrent-limit 9\narm 0 1",
    "picture": "circle 0 0 5",
    "timings": "9000000 9000000",
}
for name, text in inputs.items():
    Path(name).write_text(text)

for name in inputs:
    for make_link in [os.symlink, os.link]:
        make_link(name, "link")
        for table, preview in [("link", "out"), ("out", "link")]:
            command = [os.environ["PROGRAM"], *inputs, "--table", table, "--preview", preview]
            done = subprocess.run(command, capture_output=True, text=True)
            assert done.returncode == 2, done
            assert done.stderr == f"spinarm: writing link would overwrite {name}\n", done
            assert Path(name).read_text() == inputs[name] and not Path("out").exists()
        os.remove("link")

# Each name, and what it leads to. An empty file is a picture of nothing.
os.symlink("/dev/null", "void")
os.symlink("one", "soft")
pictures = {"picture": "picture", "one": "one", "/dev/null": None}
outputs = {"one": "one", "soft": "one", "two": "two", "/dev/zero": "zero", "/dev/stdout": "pipe"}
outputs |= {"/dev/null": None, "void": None}
for picture, table, preview in itertools.product(pictures, outputs, outputs):
    for name in ["one", "two"]:
        Path(name).write_text("")
    files = [file for file in [pictures[picture], outputs[table], outputs[preview]] if file]
    command = [os.environ["PROGRAM"], "rig", picture, "timings", "--table", table, "--preview", preview]
    done = subprocess.run(command + ["--size", "1"], capture_output=True)
    if len(set(files)) == len(files):
        summary = done.stderr if "pipe" in files else done.stdout
        assert done.returncode == 0 and summary.startswith(b"table:   4 slots"), done
    else:
        assert done.returncode == 2 and b" would overwrite " in done.stderr, done
        assert done.stdout == b"" and Path("one").read_bytes() == Path("two").read_bytes() == b"", done
