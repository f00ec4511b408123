#!/usr/bin/env python3
# Tries standard output when it fails, and when an output is sent there.
import os, subprocess
from pathlib import Path
from outputs import run

rig = "slots 4\nspeed 1 9\nlamp-width 1\nchannel-current 1\ncurrent-limit 9\narm 0 1"
run(rig, "circle 0 0 5", "9000000 9000000")


def run_to(stdout, table="table", preview="preview"):
    command = [os.environ["PROGRAM"], "rig", "picture", "timings"]
    command += ["--table", table, "--preview", preview]
    return subprocess.run(command, stdout=stdout, stderr=subprocess.PIPE)


reader, closed_pipe = os.pipe()
os.close(reader)
for stdout in [open("/dev/full", "wb"), closed_pipe]:
    done = run_to(stdout)
    assert done.returncode == 3 and done.stderr.startswith(b"spinarm: "), done

assert run_to(subprocess.PIPE, table="/dev/stdout").stdout == Path("out.slots").read_bytes()
