#!/usr/bin/env python3
# Runs the built program against the demo's servers, and checks that README.md shows what it prints.
import os
import pathlib
import subprocess
import sys

top = pathlib.Path(__file__).resolve().parent.parent
servers = [sys.executable, top / "demo/servers.py", top / "demo/features.bed", top / "demo/blocks.tsv"]
command = [os.environ["PROGRAM"], "--edition", "v2", "chr1:10001-20000", "genes@v2", "genes@v1"]
readme = (top / "README.md").read_text()


def draw(*options):
    return subprocess.run(servers + command + list(options), check=True, stdout=subprocess.PIPE, text=True).stdout


output = draw()
assert f"```text\n{output}```" in readme, output

# With --join, README.md shows some of the paragraphs.
joined = draw("--join", "1100")
excerpt = readme.split("## Joining")[1].split("```text\n")[1].split("\n```")[0]
assert all(f"\n\n{paragraph}\n\n" in joined for paragraph in excerpt.split("\n\n")), joined
assert "genes@v2: 4 features, 4,600 bases = 4,600 mapped + 0 unmapped\n\n" in joined, joined
assert "CHS[1/2]    CHS[2/2]" in draw("--join", "1099")


def bed(region):
    arguments = [os.environ["PROGRAM"], "--edition", "v2", "--bed", region, "genes@v2", "genes@v1"]
    return subprocess.run(servers + arguments, check=True, capture_output=True, text=True)


run = bed("chr1:10001-13000")
assert run.stderr == "" and run.stdout.splitlines() == [
    "# genes@v2",
    "chr1\t10400\t11600\tRBCS1\t0\t+",
    "chr1\t12200\t13000\tNEW7\t0\t-",
    "# genes@v1",
    "chr1\t9500\t10200\tLHCB2\t0\t-",
    "chr1\t10400\t11600\tRBCS1\t0\t+",
    "chr1\t11500\t12000\tCHS[1/2]\t0\t+",
    "chr1\t13100\t13500\tCHS[2/2]\t0\t+",
], run
assert f"```text\n{run.stdout}```" in readme, run
run = bed("chr1:10001-20000")
assert f"\n\n    {run.stderr}\n" in readme, run

# An empty track is only warned about if its figure was written.
nowhere = servers + [os.environ["PROGRAM"], "--edition", "v2", "Chr1:10001-20000", "genes@v1"]
for path, exit_code, warnings in ("/dev/null", 0, 1), ("/dev/full", 101, 0):
    for options in [], ["--bed"]:
        with open(path, "w") as out:
            run = subprocess.run(nowhere + options, stdout=out, stderr=subprocess.PIPE, text=True)
        assert (run.returncode, run.stderr.count("warning")) == (exit_code, warnings), run
