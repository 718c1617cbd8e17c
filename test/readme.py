#!/usr/bin/env python3
# Runs the first example of README.md, and compares its output and its archive with what that says.
import filecmp
import os
import pathlib
import re
import subprocess

project = pathlib.Path(__file__).resolve().parent.parent
readme = (project / "README.md").read_text(encoding="utf-8")
commands, output = [
    re.sub(r"(?m)^    ", "", block) for block in re.findall(r"(?m)(?:^    .*\n)+", readme)[:2]
]

os.mkdir("tmp")
os.symlink(os.environ["PROGRAM"], "tmp/main")
os.symlink(project / "demo", "demo")
script = commands.removeprefix("stet build\n").replace(":8765", f":{os.environ['PORT']}")
run = subprocess.run(
    script, shell=True, stdout=subprocess.PIPE, stderr=subprocess.STDOUT, text=True, timeout=120
)

assert run.returncode == 1 and run.stdout == output, run.stdout
assert filecmp.cmp("tmp/archive.json", project / "test/expected.json", shallow=False)
