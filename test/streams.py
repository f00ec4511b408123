#!/usr/bin/env python3
# Tries standard output when it fails, and when an output is sent there.
import os, subprocess
from pathlib import Path
from program import command, run, tiny_inputs

summary = run(**tiny_inputs).encode()


def run_to(stdout, table="table", preview="preview"):
    return subprocess.run(command(table, preview), stdout=stdout, stderr=subprocess.PIPE)


reader, closed_pipe = os.pipe()
os.close(reader)
for stdout in [open("/dev/full", "wb"), closed_pipe]:
    done = run_to(stdout)
    assert done.returncode == 3 and done.stderr.startswith(b"spinarm: "), done

assert run_to(subprocess.PIPE, table="/dev/stdout").stdout == Path("out.slots").read_bytes()

# However an output shares standard output, it has just its own bytes, and the summary isn't lost.
for output, plain_file in [("table", "out.slots"), ("preview", "out.png")]:
    expected = Path(plain_file).read_bytes()
    for name in ["/dev/stdout", "/dev/fd/1"]:
        done = run_to(subprocess.PIPE, **{output: name})
        assert (done.returncode, done.stdout, done.stderr) == (0, expected, summary), (output, name)
    for name in ["/dev/stdout", "/dev/fd/1", "redirected"]:
        done = run_to(open("redirected", "wb"), **{output: name})
        written = Path("redirected").read_bytes()
        assert (done.returncode, written, done.stderr) == (0, expected, summary), (output, name)

# Otherwise the summary is on standard output, even if that's a file, or everything is discarded.
assert run_to(open("redirected", "wb")).stderr == b"" and Path("redirected").read_bytes() == summary
assert run_to(subprocess.DEVNULL, preview="/dev/null").stderr == b""

# Throwing both outputs away leaves just the summary.
done = run_to(subprocess.PIPE, table="/dev/null", preview="/dev/null")
assert (done.returncode, done.stdout, done.stderr) == (0, summary, b""), done
