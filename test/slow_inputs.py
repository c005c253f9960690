#!/usr/bin/env python3
# Runs the built program on inputs that once took minutes.
from harness import NO_GENES, block, feature, run


def bed_lines(result):
    comment, *lines = result.stdout.replace("\t", " ").splitlines()
    assert comment == "# genes@v1", comment
    return lines


def long_features_across_many_regions():
    blocks = [block(("a", 1000 * i), ("b", 990 * i), 990, score=900) for i in range(4000)]
    features = [feature("a", 0, 4_000_000, f"Q{i}") for i in range(100)]
    arguments = ["--bed", "b:1-3960000", "genes@v1"]
    lines = bed_lines(run(blocks, features, arguments + ["--max-gap", "0"], max_seconds=15))
    assert len(lines) == 400_000 and lines[0] == "b 0 990 Q0[1/8000] 0 +"
    assert lines == bed_lines(run(blocks, features, arguments, max_seconds=15))


def long_blocks_across_many_regions():
    blocks = [block(("a", 10_000 * i), ("b", i), 1, score=900) for i in range(1000)]
    blocks += [block(("a", 0), (f"x{i}", 0), 10_000_000, score=5) for i in range(1000)]
    result = run(blocks, NO_GENES, ["b:1-1000", "genes@v1"], max_seconds=15)
    assert "genes@v1: 0 features" in result.stdout and result.stdout.count("  searched a:") == 1000
    assert "genes@v1 has no features here" in result.stderr


def feature_on_many_worse_blocks():
    blocks = [block(("a", 10 * i), ("b", 11 * i), 10, score=900) for i in range(16_000)]
    blocks += [block(("a", 0), (f"x{i}", 0), 160_000, score=5) for i in range(16_000)]
    result = run(blocks, [feature("a", 0, 160_000, "G")], ["--bed", "b:1-176000", "genes@v1"], max_seconds=5)
    assert bed_lines(result) == [f"b {11 * i} {11 * i + 10} G[{i + 1}/16000] 0 +" for i in range(16_000)]


def feature_on_many_blocks_that_agree():
    blocks = [block(("a", i), ("b", i), 16_000, score=900) for i in range(16_000)]
    result = run(blocks, [feature("a", 0, 32_000, "G")], ["--bed", "b:1-32000", "genes@v1"], max_seconds=5)
    assert bed_lines(result) == ["b 0 31999 G[1/2] 0 +"] and "+ 1 unmapped;" in result.stderr


long_features_across_many_regions()
long_blocks_across_many_regions()
feature_on_many_worse_blocks()
feature_on_many_blocks_that_agree()
