#!/usr/bin/env python3
# Runs the built program on inputs that once took minutes. Everything here counts from 1.
import os
import pathlib
import subprocess
import sys

SERVERS = pathlib.Path(__file__).resolve().parent.parent / "demo/servers.py"


def block(source, first, last, target, landing, score=900):
    return "v1", source, first, last, "v2", target, landing, landing + last - first, "+", score


def feature(name, sequence, first, last):
    return sequence, first - 1, last, name, 0, "+", "v1", "genes"


def run(blocks, features, arguments, seconds):
    """Fails unless the program exits with 0 within this much processor time."""
    for name, rows in ("blocks.tsv", blocks), ("features.bed", features):
        pathlib.Path(name).write_text("".join("\t".join(map(str, row)) + "\n" for row in rows))
    limited = ["sh", "-c", f'ulimit -t {seconds} && exec "$@"', "sh", os.environ["PROGRAM"]]
    command = [sys.executable, SERVERS, "features.bed", "blocks.tsv", *limited,
               "--edition", "v2", *arguments.split(), "genes@v1"]
    result = subprocess.run(command, capture_output=True, text=True)
    assert result.returncode == 0, f"{arguments} failed, or took over {seconds} s: {result.stderr}"
    return result


def bed_lines(result):
    comment, *lines = result.stdout.replace("\t", " ").splitlines()
    assert comment == "# genes@v1", comment
    return lines


def long_features_across_many_regions():
    blocks = [block("a", 1000 * i + 1, 1000 * i + 990, "b", 990 * i + 1) for i in range(4000)]
    features = [feature(f"Q{i}", "a", 1, 4_000_000) for i in range(100)]
    lines = bed_lines(run(blocks, features, "--bed --max-gap 0 b:1-3960000", seconds=15))
    assert len(lines) == 400_000 and lines[0] == "b 0 990 Q0[1/8000] 0 +"
    assert lines == bed_lines(run(blocks, features, "--bed b:1-3960000", seconds=15))


def long_blocks_across_many_regions():
    blocks = [block("a", 10_000 * i + 1, 10_000 * i + 1, "b", i + 1) for i in range(1000)]
    blocks += [block("a", 1, 10_000_000, f"x{i}", 1, score=5) for i in range(1000)]
    result = run(blocks, [feature("G", "elsewhere", 1, 1)], "b:1-1000", seconds=15)
    assert "genes@v1: 0 features" in result.stdout and result.stdout.count("  searched a:") == 1000
    assert "genes@v1 has no features here" in result.stderr


def feature_on_many_worse_blocks():
    blocks = [block("a", 10 * i + 1, 10 * i + 10, "b", 11 * i + 1) for i in range(16_000)]
    blocks += [block("a", 1, 160_000, f"x{i}", 1, score=5) for i in range(16_000)]
    lines = bed_lines(run(blocks, [feature("G", "a", 1, 160_000)], "--bed b:1-176000", seconds=5))
    assert lines == [f"b {11 * i} {11 * i + 10} G[{i + 1}/16000] 0 +" for i in range(16_000)]


def feature_on_many_blocks_that_agree():
    blocks = [block("a", i, i + 15_999, "b", i) for i in range(1, 16_001)]
    result = run(blocks, [feature("G", "a", 1, 32_000)], "--bed b:1-32000", seconds=5)
    assert bed_lines(result) == ["b 0 31999 G[1/2] 0 +"] and "+ 1 unmapped;" in result.stderr


long_features_across_many_regions()
long_blocks_across_many_regions()
feature_on_many_worse_blocks()
feature_on_many_blocks_that_agree()
