#!/usr/bin/env python3
# Runs the built program on a world, and then on one that's 8 times as large. That should cost about
# 8 times as much, and work that grows with the square of the input would cost 64 times as much.
import random

from harness import NO_GENES, SHORTEST, block, feature, run

GROWTH, ALLOWED = 8, 24


# Each world is its blocks, its features and the command's arguments.

def crowded_track(n):
    """Transposons all along a chromosome, so that thousands share each column."""
    return [], [feature("b", i * 1000, 500, edition="v2") for i in range(n)], [f"b:1-{n * 1000}", "genes@v2"]


def copies(n, score):
    """Partial copies elsewhere of a repeat that begins at a:1,001, and the block that it's in."""
    rng = random.Random(1)
    ragged = [block(("a", 1000 + rng.randrange(n)), ("c", i * 2 * n), n, score) for i in range(n)]
    return ragged + [block(("a", 0), ("b", 0), 1_000_000)]


def gene_beside_tied_repeat(n):
    return copies(n, score=1), [feature("a", 0, 500)], ["b:1-1000000", "genes@v1"]


def gene_in_tied_repeat(n):
    """The gene is the one base that every copy has."""
    return copies(n, score=1), [feature("a", 1000 + n - 1, 1)], ["b:1-1000000", "genes@v1"]


def gene_over_worse_repeat(n):
    return copies(n, score=0), [feature("a", 0, 900_000)], ["b:1-1000000", "genes@v1"]


def ragged_in_figure(n, landing, score):
    """Partial copies of a repeat with no gene, which all lead into the figure."""
    starts = random.Random(1).sample(range(n), n)
    blocks = [block(("a", start), ("b", landing(start)), n, score(start)) for start in starts]
    return blocks, NO_GENES, [f"b:1-{n * 3}", "genes@v1"]


def tied_repeat_in_figure(n):
    return ragged_in_figure(n, landing=lambda start: start * 2, score=lambda _: 1)


def ranked_repeat_in_figure(n):
    return ragged_in_figure(n, landing=lambda start: start * 2, score=lambda start: start)


def blocks_that_agree(n):
    return ragged_in_figure(n, landing=lambda start: start, score=lambda _: 1)


def fragments_of_repeat(n):
    """Every other base of a repeat leads into the figure, and each is searched by itself."""
    fragments = [block(("a", i * 2), ("b", i), 1, score=2) for i in range(n)]
    others = [block(("a", 0), (f"copy{i}", 0), n * 2) for i in range(n)]
    return fragments + others, NO_GENES, [f"b:1-{n}", "genes@v1", "--max-gap", "0"]


def chain(n):
    """Blocks of 10 bases that were 10 apart, and now fill b from its start."""
    return [block(("a", i * 20), ("b", i * 10), 10) for i in range(n)]


def many_genes(n):
    return chain(n), [feature("a", i * 20 + 5, 10) for i in range(n)], [f"b:1-{n * 10}", "genes@v1"]


def many_pieces(n):
    return chain(n), [feature("a", 0, n * 20)], [f"b:1-{n * 10}", "genes@v1", "--width", "10000"]


def many_joined_genes(n):
    blocks, features, arguments = many_genes(n)
    longer = [feature("a", start, 20) for _, start, *_ in features]
    return blocks, longer, arguments + ["--width", "10000", "--join", "10"]


def joined_pieces(n, landing):
    blocks = [block(("a", i * 20), ("b", landing(i)), 10) for i in range(n)]
    return blocks, [feature("a", 0, n * 20)], [f"b:1-{n * 20}", "genes@v1", "--width", "10000", "--join", "10"]


def pieces_that_all_join(n):
    return joined_pieces(n, landing=lambda i: i * 15)


def pieces_that_join_in_pairs(n):
    return joined_pieces(n, landing=lambda i: i // 2 * 40 + i % 2 * 15)


def many_pieces_as_bed(n):
    blocks, features, arguments = many_pieces(n)
    return blocks, features, arguments + ["--bed"]


def many_scaffolds(n):
    blocks = [block((f"s{i}", 0), ("b", i * 10), 10) for i in range(n)]
    return blocks, [feature(f"s{i}", 0, 20) for i in range(n)], [f"b:1-{n * 10}", "genes@v1"]


def many_tracks(n):
    features = [feature("a", 0, 5, track=f"t{i}") for i in range(n)]
    return chain(10_000), features, ["b:1-100000"] + [f"t{i}@v1" for i in range(n)]


def one_long_track_among_many(n):
    """Only the first track is sent more than the first block."""
    others = [f"t{i}" for i in range(n // 25)]
    features = [feature("a", 0, n * 20)] + [feature("a", 0, 5, track=track) for track in others]
    return chain(n), features, ["b:1-10", "--bed", "genes@v1"] + [f"{track}@v1" for track in others]


WORLDS = [
    (crowded_track, 40_000),
    (gene_beside_tied_repeat, 500),
    (gene_in_tied_repeat, 500),
    (gene_over_worse_repeat, 2000),
    (tied_repeat_in_figure, 2000),
    (ranked_repeat_in_figure, 2000),
    (blocks_that_agree, 2000),
    (fragments_of_repeat, 200),
    (many_genes, 10_000),
    (many_pieces, 10_000),
    (many_joined_genes, 5000),
    (pieces_that_all_join, 12_500),
    (pieces_that_join_in_pairs, 12_500),
    (many_pieces_as_bed, 10_000),
    (many_scaffolds, 200),
    (many_tracks, 5),
    (one_long_track_among_many, 12_500),
]


def main():
    too_costly = []
    for world, n in WORLDS:
        small, large = run(*world(n)), run(*world(n * GROWTH))
        time = max(large.seconds, SHORTEST) / max(small.seconds, SHORTEST)
        memory = large.memory / small.memory
        print(f"{world.__name__}: {time:.0f} times the time ({large.seconds:.1f} s), {memory:.0f} times the memory")
        if max(time, memory) > ALLOWED:
            too_costly.append(world.__name__)
    assert not too_costly, too_costly


main()
