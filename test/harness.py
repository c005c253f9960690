"""Runs the built program beside the demo's servers, on a world that a script has made up.

Blocks lead from v1 to v2. Their starts, and those of features, count from 0.
"""
import dataclasses
import os
import pathlib
import runpy
import subprocess
import sys

HERE = pathlib.Path(__file__).resolve().parent
SHORTEST = 0.1  # A run that's quicker than this many seconds is mostly noise.

serving = runpy.run_path(HERE.parent / "demo/servers.py")["serving"]


def block(old, new, length, score=1, strand="+"):
    """`old` and `new` are each a sequence and a start."""
    (source, start), (target, landing) = old, new
    return "v1", source, start + 1, start + length, "v2", target, landing + 1, landing + length, strand, score


def feature(sequence, start, length, name=None, strand="+", edition="v1", track="genes"):
    return sequence, start, start + length, name or f"{sequence}_{start}", 0, strand, edition, track


NO_GENES = [feature("elsewhere", 0, 1)]  # The server only knows a track that has a feature.


@dataclasses.dataclass
class Run:
    stdout: str
    stderr: str
    seconds: float  # the program's own processor time, without the servers'
    memory: int  # its peak
    pages: list  # how many items were in each page that it was sent


def run(blocks, features, arguments, max_seconds=None):
    """Fails unless the program exits with 0, and within any limit on its processor time."""
    for name, rows in ("blocks.tsv", blocks), ("features.bed", features):
        pathlib.Path(name).write_text("".join("\t".join(map(str, row)) + "\n" for row in rows))

    meter = [sys.executable, HERE / "meter.py", "usage.txt", str(max_seconds or "none")]
    pages = []
    with serving("features.bed", "blocks.tsv", on_page=lambda items: pages.append(len(items))) as addresses:
        result = subprocess.run([*meter, os.environ["PROGRAM"], "--edition", "v2", *arguments],
                                env={**os.environ, **addresses}, capture_output=True, text=True)

    seconds, memory = pathlib.Path("usage.txt").read_text().split()
    assert result.returncode == 0, f"{arguments} failed or was killed after {seconds} s: {result.stderr}"
    return Run(result.stdout, result.stderr, float(seconds), int(memory), pages)
