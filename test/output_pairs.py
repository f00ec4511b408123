#!/usr/bin/env python3
# Tries every pair of outputs from files, links, devices and standard output. However they're named,
# a run is refused only if something would be overwritten, and /dev/null never is.
import itertools, os, subprocess
from pathlib import Path
from program import command, tiny_inputs, write_inputs

write_inputs(**tiny_inputs)

# Each name, and what it leads to. An empty file is a picture of nothing.
os.symlink("/dev/null", "void")
os.symlink("one", "soft")
pictures = {"picture": "picture", "one": "one", "/dev/null": None}
outputs = {"one": "one", "soft": "one", "two": "two", "/dev/zero": "zero", "/dev/stdout": "pipe"}
outputs |= {"/dev/null": None, "void": None}
for picture, table, preview in itertools.product(pictures, outputs, outputs):
    for name in ["one", "two"]:
        Path(name).write_text("")
    files = [file for file in [pictures[picture], outputs[table], outputs[preview]] if file]
    done = subprocess.run(command(table, preview, "--size", "1", picture=picture), capture_output=True)
    if len(set(files)) == len(files):
        summary = done.stderr if "pipe" in files else done.stdout
        assert done.returncode == 0 and summary.startswith(b"table:   4 slots"), done
    else:
        assert done.returncode == 2 and b" would overwrite " in done.stderr, done
        assert done.stdout == b"" and Path("one").read_bytes() == Path("two").read_bytes() == b"", done
