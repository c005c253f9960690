#!/usr/bin/env python3
# Draws a whole chromosome as large as wheat's: 100,000 blocks, 50,000 genes, one feature that
# spans them all, and a repeat with 2,000 equally good copies. The totals are known in advance.
from harness import block, feature, run

BLOCKS, STEP, ALIGNED, COPIES = 100_000, 8000, 7000, 2000
LENGTH = BLOCKS * STEP

blocks = [block(("a", i * STEP), ("b", i * ALIGNED), ALIGNED, score=5, strand="-" if i % 3 == 0 else "+")
          for i in range(BLOCKS)]
blocks += [block(("a", 0), (f"copy{i}", 0), 100, score=5) for i in range(COPIES)]

# Each gene has 500 bases on each side of a gap of 1,000.
features = [feature("a", 0, LENGTH, "chromosome", strand=".")]
features += [feature("a", i * STEP + ALIGNED - 500, 2000, f"gene{i}") for i in range(0, BLOCKS, 2)]

arguments = [f"b:1-{BLOCKS * ALIGNED}", "genes@v1"]

genes = BLOCKS // 2
total = LENGTH + genes * 2000
mapped = BLOCKS * ALIGNED - 100 + genes * 1000


def draw(*options):
    output = run(blocks, features, [*arguments, *options]).stdout
    assert f"{total:,} bases = {mapped:,} mapped + {total - mapped:,} unmapped" in output
    assert f"unmapped: {COPIES + 1} equally good destinations" in output
    return output


assert draw().count("[3/3]") == genes

# A gene joins only if neither of its blocks is flipped, and the chromosome stays split.
output = draw("--join", "1000")
joined = len(range(4, BLOCKS, 6))
assert f"  0 intact, {joined:,} joined, {genes - joined + 1:,} split, 0 unplaced" in output
assert output.count("joined: 2,000 - 1,000 lost + 0 gained = 1,000") == joined
assert output.count("[3/3]") == genes - joined

# In BED, the chromosome has a line for each block and each gene has two, which hold every mapped base.
bed = run(blocks, features, [*arguments, "--bed"])
comment, *lines = bed.stdout.splitlines()
spans = [(int(start), int(end)) for _, start, end, _, _, _ in (line.split("\t") for line in lines)]
assert comment == "# genes@v1" and len(spans) == BLOCKS + genes * 2 and spans == sorted(spans)
assert sum(end - start for start, end in spans) == mapped
assert f"{total:,} bases = {mapped:,} mapped + {total - mapped:,} unmapped" in bed.stderr
