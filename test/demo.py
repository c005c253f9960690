#!/usr/bin/env python3
# Runs the built program against the demo's servers, and checks that README.md shows what it prints.
import os
import pathlib
import subprocess
import sys

top = pathlib.Path(__file__).resolve().parent.parent
servers = [sys.executable, top / "demo/servers.py", top / "demo/features.bed", top / "demo/blocks.tsv"]
command = [os.environ["PROGRAM"], "--edition", "v2", "chr1:10001-20000", "genes@v2", "genes@v1"]
output = subprocess.run(servers + command, check=True, stdout=subprocess.PIPE, text=True).stdout
assert f"```text\n{output}```" in (top / "README.md").read_text(), output

# An empty track is only warned about if its figure was written.
nowhere = servers + [os.environ["PROGRAM"], "--edition", "v2", "Chr1:10001-20000", "genes@v1"]
for path, exit_code, warnings in ("/dev/null", 0, 1), ("/dev/full", 101, 0):
    with open(path, "w") as out:
        run = subprocess.run(nowhere, stdout=out, stderr=subprocess.PIPE, text=True)
    assert (run.returncode, run.stderr.count("warning")) == (exit_code, warnings), run
