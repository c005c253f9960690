#!/usr/bin/env python3
# Apart from ties, time should grow in step with what the servers send and the pieces that result.
# So this draws large worlds of many shapes, counts those things, and expects each to cost about as
# much as it does in a plain world. A seed may be given, to draw other worlds.
import itertools
import random
import sys

from harness import SHORTEST, block, feature, run

ALLOWED = 4
ITEMS_PER_CALL = 50  # A call costs about as much as this many items do.
SIZE = 10  # the length of a short block


def spans(shape, count, length):
    """The start and length of some stretches that each cover much of the first `length` bases."""
    step = length // (2 * count + 1)
    return [{"whole": (0, length),
             "staggered": (i * step, length // 2),
             "nested": (i * step, length - 2 * i * step)}[shape] for i in range(count)]


def rival(kind, i, start, length):
    """A worse block. Where no short one covers them, "level" rivals tie and the others don't."""
    return {"ranked": block(("a", start), (f"x{i}", 0), length, score=-i),
            "level": block(("a", start), (f"x{i}", 0), length, score=5),
            "agreeing": block(("a", start), ("x", start), length, score=5)}[kind]


def world(n, step, max_gap, rivals, rival_shape, genes, gene_shape, rival_kind="ranked", hole=None):
    """`n` short blocks that start `step` bases apart fill b, apart from a hole, and beat long rivals."""
    length = n * step
    blocks = [block(("a", i * step), ("b", i * SIZE), SIZE, score=900) for i in range(n) if i != hole]
    blocks += [rival(rival_kind, i, *span) for i, span in enumerate(spans(rival_shape, rivals, length))]
    places = [(i * step, SIZE) for i in range(n)] if genes == "short" else spans(gene_shape, genes, length)
    features = [feature("a", *place, name=f"g{i}") for i, place in enumerate(places)]
    options = [] if max_gap is None else ["--max-gap", str(max_gap)]
    return blocks, features, [*options, f"b:1-{n * SIZE}", "genes@v1"]


def recipes(rng):
    shapes = ["whole", "staggered", "nested"]

    # The blocks are searched together, or have their features fetched apart, or their rivals too.
    spacings = [(2 * SIZE, None), (2 * SIZE, 0), (100_000, None)]
    for (step, max_gap), rivals, genes in itertools.product(spacings, [0, 40], [40, "short"]):
        yield dict(n=3000, step=step, max_gap=max_gap, rivals=rivals, rival_shape=rng.choice(shapes),
                   genes=genes, gene_shape=rng.choice(shapes))

    # There are as many rivals as short blocks, and they're tied under a gene in the hole at most.
    layouts = [(SIZE, 1), (2 * SIZE, "short"), (2 * SIZE, 1)]
    for (step, genes), kind in itertools.product(layouts, ["ranked", "level", "agreeing"]):
        if (step, genes, kind) != (2 * SIZE, 1, "level"):
            yield dict(n=12_000, step=step, max_gap=None, rivals=12_000, rival_shape=rng.choice(shapes),
                       genes=genes, gene_shape="whole", rival_kind=kind, hole=rng.randrange(12_000))


def cost(blocks, features, arguments):
    """Returns the program's processor time, and how much was sent to it and printed by it."""
    result = run(blocks, features, ["--bed", *arguments])
    return result.seconds, sum(ITEMS_PER_CALL + items for items in result.pages) + result.stdout.count("\n")


def main():
    seconds, work = cost(*world(50_000, 2 * SIZE, None, 0, "whole", "short", "whole"))
    plain_rate = seconds / work
    rng = random.Random(sys.argv[1] if sys.argv[1:] else 1)
    too_costly = []
    for recipe in recipes(rng):
        seconds, work = cost(*world(**recipe))
        ratio = seconds / max(work * plain_rate, SHORTEST)
        print(f"{ratio:.1f} times the plain cost ({seconds:.1f} s): {recipe}")
        if ratio > ALLOWED:
            too_costly.append(recipe)
    assert not too_costly, f"{len(too_costly)} worlds cost too much"


main()
