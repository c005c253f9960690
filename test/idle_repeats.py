#!/usr/bin/env python3
# A repeat that has no gene and marks nothing in the figure should be cheap, in whatever order the
# blocks come. The yardstick is the same repeat with a score that loses, since that's dropped as soon
# as it's read. Finding a tie takes a few cuts, which cost about half as much again.
from harness import SHORTEST, block, feature, run

ALLOWED = 2.5
TRIES = 3  # A busy machine can make any one run slow.
SCORE, LOSING_SCORE = 900, 1


def check(name, losing, orders, figure):
    """`losing` is a list of blocks, and `orders` has several by name. Returns what those print."""
    def draw(blocks):
        return run(blocks, [feature("a", 10, 490, "G")], [figure, "genes@v1"])

    outputs, too_costly = set(), list(orders)
    for _ in range(TRIES):
        plain = max(draw(losing).seconds, SHORTEST)
        results = {order: draw(orders[order]) for order in too_costly}
        outputs |= {result.stdout for result in results.values()}
        assert len(outputs) == 1, f"{name}: the order changed the output"

        ratios = {order: round(result.seconds / plain, 1) for order, result in results.items()}
        print(f"{name}: {ratios} times the cost")
        too_costly = [order for order, ratio in ratios.items() if ratio > ALLOWED]
        if not too_costly:
            return outputs.pop()
    raise AssertionError(f"{name} costs too much: {too_costly}")


def tied_with_a_long_block():
    def copies(score):
        return [block(("a", 1000 + i), ("d", 1_000_000 * i), 499_000, score) for i in range(200_000)]

    long, tied = [block(("a", 0), ("c", 0), 1_000_000, SCORE)], copies(SCORE)
    orders = {"first": long + tied, "halfway": tied[:100_000] + long + tied[100_000:], "last": tied + long}
    output = check("a long block", long + copies(LOSING_SCORE), orders, "c:1-1000000")
    assert "\n  -" + " " * 54 + "-" * 25 + "  blocks\n" in output
    assert "\ngenes@v1: 1 feature, 490 bases = 490 mapped + 0 unmapped\n" in output


tied_with_a_long_block()
