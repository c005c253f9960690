#!/usr/bin/env python3
# A repeat that has no gene and marks nothing in the figure should be cheap, in whatever order the
# blocks come. The yardstick is the same repeat with a score that loses, since that's dropped as soon
# as it's read. Finding a tie takes a few cuts, which cost about half as much again. A seed may be
# given, to draw other worlds.
import random
import sys

from harness import SHORTEST, block, feature, run

ALLOWED = 2.2
TRIES = 3  # A busy machine can make any one run slow.
SCORE, LOSING_SCORE = 900, 1
LENGTH = 1_000_000  # of the figure, and of the long block that the repeat is in


def compare(name, losing, orders):
    """`losing` is a list of blocks, and `orders` has several by name.

    Returns what those print, and the ones that cost too much.
    """
    def draw(blocks):
        return run(blocks, [feature("a", 10, 490, "G")], [f"c:1-{LENGTH}", "genes@v1"])

    outputs, too_costly = set(), list(orders)
    for _ in range(TRIES):
        plain = max(draw(losing).seconds, SHORTEST)
        results = {order: draw(orders[order]) for order in too_costly}
        outputs |= {result.stdout for result in results.values()}
        ratios = {order: round(result.seconds / plain, 1) for order, result in results.items()}
        print(f"{name}: {ratios} times the cost")
        too_costly = [order for order, ratio in ratios.items() if ratio > ALLOWED]
        if not too_costly:
            break

    assert len(outputs) == 1, f"{name}: the order changed the output"
    return outputs.pop(), [f"{name}, {order}" for order in too_costly]


def tied_with_a_long_block():
    def copies(score):
        return [block(("a", 1000 + i), ("d", LENGTH * i), 499_000, score) for i in range(200_000)]

    long, tied = [block(("a", 0), ("c", 0), LENGTH, SCORE)], copies(SCORE)
    orders = {"first": long + tied, "halfway": tied[:100_000] + long + tied[100_000:], "last": tied + long}
    output, too_costly = compare("a long block", long + copies(LOSING_SCORE), orders)
    assert "\n  -" + " " * 54 + "-" * 25 + "  blocks\n" in output
    assert "\ngenes@v1: 1 feature, 490 bases = 490 mapped + 0 unmapped\n" in output
    return too_costly


def drawn(rng, kind, is_in_figure):
    """A repeat under the long block, and under a shorter block that agrees with the long one."""
    shift = 0 if is_in_figure else LENGTH - 500
    around = [block(("a", 0), ("c", shift), LENGTH, SCORE),
              block(("a", 1000), ("c", shift + 1000), LENGTH - 1000, SCORE),
              block(("a", LENGTH), ("c", 0), 100, SCORE)]  # This has all of the long block searched.
    spans = [(2000 + rng.randrange(200_000), 400_000 + rng.randrange(200_000)) for _ in range(50_000)]

    def copies(score):
        return [block(("a", start), ("c", shift + start) if kind == "agreeing" else ("d", LENGTH * i), length, score(i))
                for i, (start, length) in enumerate(spans)]

    blocks = sorted(around + copies(lambda i: SCORE + {"better": 1, "ranked": 1 + i}.get(kind, 0)))
    orders = {"by start": blocks, "reversed": blocks[::-1], "shuffled": rng.sample(blocks, len(blocks))}
    name = f"{kind} copies {'in' if is_in_figure else 'outside'} the figure"
    _, too_costly = compare(name, around + copies(lambda _: LOSING_SCORE), orders)
    return too_costly


def main():
    rng = random.Random(sys.argv[1] if sys.argv[1:] else 1)
    too_costly = tied_with_a_long_block()

    # Copies that agree would mark the figure if they were in it.
    for kind in "tied", "better", "ranked":
        too_costly += drawn(rng, kind, is_in_figure=True)
    for kind in "tied", "agreeing":
        too_costly += drawn(rng, kind, is_in_figure=False)
    assert not too_costly, too_costly


main()
