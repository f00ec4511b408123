#!/usr/bin/env python3
# Runs README.md's examples as they're written, and checks what it shows of their results.
import os, re, shutil, subprocess
from pathlib import Path
from textwrap import indent

project = Path(__file__).resolve().parent.parent
readme = (project / "README.md").read_text()
shutil.copytree(project / "demo", "demo")
os.mkdir("tmp")
os.symlink(os.environ["PROGRAM"], "tmp/spinarm")


def shell(commands):
    return subprocess.run(["sh", "-ec", commands], check=True, capture_output=True, text=True).stdout


(first,) = re.findall(r"```sh\n(.*?)```", readme, re.DOTALL)
night, coin = re.findall(r"^    tmp/spinarm .*\\\n.*", readme, re.MULTILINE)

for summary in [shell(first), shell(coin)]:
    assert summary and indent(summary, "    ") in readme, summary
shell(night)
assert all(Path("tmp", name).exists() for name in ["first.slots", "first.png", "night.png"])
assert Path("tmp/coin.png").read_bytes() == Path("demo/coin.png").read_bytes()
