#!/usr/bin/env python3
# Draws a whole chromosome as large as wheat's: 100,000 blocks, 50,000 genes, one feature that
# spans them all, and a repeat with 2,000 equally good copies. The totals are known in advance.
import os
import pathlib
import subprocess
import sys

BLOCKS, STEP, ALIGNED, COPIES = 100_000, 8000, 7000, 2000
LENGTH = BLOCKS * STEP

with open("blocks.tsv", "w") as blocks:
    for i in range(BLOCKS):
        old, new, strand = i * STEP, i * ALIGNED, "-" if i % 3 == 0 else "+"
        print("v1", "a", old + 1, old + ALIGNED, "v2", "b", new + 1, new + ALIGNED, strand, 5, sep="\t", file=blocks)
    for i in range(COPIES):
        print("v1", "a", 1, 100, "v2", f"copy{i}", 1, 100, "+", 5, sep="\t", file=blocks)

with open("features.bed", "w") as features:
    print("a", 0, LENGTH, "chromosome", 0, ".", "v1", "genes", sep="\t", file=features)
    for i in range(0, BLOCKS, 2):  # Each gene has 500 bases on each side of a gap of 1,000.
        start = i * STEP + ALIGNED - 500
        print("a", start, start + 2000, f"gene{i}", 0, "+", "v1", "genes", sep="\t", file=features)

servers = pathlib.Path(__file__).resolve().parent.parent / "demo/servers.py"
command = [os.environ["PROGRAM"], "--edition", "v2", f"b:1-{BLOCKS * ALIGNED}", "genes@v1"]

genes = BLOCKS // 2
total = LENGTH + genes * 2000
mapped = BLOCKS * ALIGNED - 100 + genes * 1000


def draw(*options):
    output = subprocess.run([sys.executable, servers, "features.bed", "blocks.tsv", *command, *options],
                            check=True, stdout=subprocess.PIPE, text=True).stdout
    assert f"{total:,} bases = {mapped:,} mapped + {total - mapped:,} unmapped" in output
    assert f"unmapped: {COPIES + 1} equally good destinations" in output
    return output


assert draw().count("[3/3]") == genes

# A gene joins only if neither of its blocks is flipped, and the chromosome stays split.
output = draw("--join", "1000")
joined = len(range(4, BLOCKS, 6))
assert f"  0 intact, {joined:,} joined, {genes - joined + 1:,} split, 0 unplaced" in output
assert output.count("joined: 2,000 - 1,000 lost + 0 gained = 1,000") == joined
assert output.count("[3/3]") == genes - joined

# In BED, the chromosome has a line for each block and each gene has two, which hold every mapped base.
run = subprocess.run([sys.executable, servers, "features.bed", "blocks.tsv", *command, "--bed"],
                     check=True, capture_output=True, text=True)
comment, *lines = run.stdout.splitlines()
spans = [(int(start), int(end)) for _, start, end, _, _, _ in (line.split("\t") for line in lines)]
assert comment == "# genes@v1" and len(spans) == BLOCKS + genes * 2 and spans == sorted(spans)
assert sum(end - start for start, end in spans) == mapped
assert f"{total:,} bases = {mapped:,} mapped + {total - mapped:,} unmapped" in run.stderr
