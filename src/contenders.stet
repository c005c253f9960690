// Drops the blocks that have no say in a span. stretches.stet and arrivals.stet both judge a region
// by halving it until no block ends inside, and a block that covers a span goes into both of its
// halves. A repeat's many copies would reach every half, unless they were dropped on the way down.
//
// A block has no say in a span if:
// 1. It misses the span, or a better block covers all of it (`unbeaten`).
// 2. It covers the span, and so does an earlier block that agrees with it (`thin_out`).
// 3. Better blocks, between them, cover each base that's wanted (`cover_wanted`).
//
// Two differences between the modules matter.
// - What they do with a tie. `settle` gives every destination, for the bases that a feature is on.
//   Any number of blocks may then tie over a span, so it needs the third rule to be rid of them
//   where they lose. In `arrivals` a tie marks nothing, so one that covers the span is dropped,
//   with every block that's no better (`could_win`), and the third rule isn't needed.
// - Where they cut. `arrivals` cuts at the middle one of the blocks' ends, which leaves half of
//   them on each side. `settle` cuts at the middle base. That's no quicker, but its cuts can show
//   in the order of a tie's destinations, so moving them would change what's printed. Stretches
//   that touch and have the same moves all get the first one's order, and an unwanted half keeps
//   two apart.
import ./blocks { Block, Move }
import ./genome { Region, Sequence, Span }
import ./search

pub spec fn covers(block: Block, sequence: Str, base: Int) -> Bool {
  block.source.sequence == sequence and block.source.span.has(base)
}

// The block covers the base, and no other that does has a higher score.
pub spec fn is_best(block: Block, blocks: [Block], sequence: Str, base: Int) -> Bool {
  covers(block, sequence, base) and every rival in blocks {
    if covers(rival, sequence, base) { rival.score <= block.score }
  }
}

// Returns the blocks that reach into the span, apart from those that lose to one that covers all of
// it. So those that are left and cover it all have the same score.
pub fn unbeaten(sequence: Str, span: Span, blocks: [Block]) -> List<Block> {
  claim are_contenders(result, blocks, sequence, span)
  claim every block in result {
    block.source.sequence == sequence and not is_beaten(block, result, sequence, span)
  }

  var nearby = blocks.filter(block => {
    block.source.sequence == sequence and block.source.span.overlaps(span)
  })

  scores = nearby.filter_map(block => {
    if block.source.span.contains(span) { block.score } else { none }
  })

  if scores.max() is some(to_beat) { nearby.retain(block => block.score >= to_beat) }
  nearby
}

// One of the rivals is better than the block, and covers the whole span.
pub spec fn is_beaten(block: Block, rivals: [Block], sequence: Str, span: Span) -> Bool {
  any rival in rivals {
    rival.source.sequence == sequence
      and rival.source.span.contains(span)
      and rival.score > block.score
  }
}

// `nearby` is some of the blocks, and each of the others misses the span or is beaten there.
pub spec fn are_contenders(nearby: [Block], blocks: [Block], sequence: Str, span: Span) -> Bool {
  (every block in nearby { blocks.has(block) }) and every block in blocks {
    if block.source.sequence == sequence and block.source.span.overlaps(span) {
      nearby.has(block) or is_beaten(block, nearby, sequence, span)
    }
  }
}

// Of the blocks that cover the span, keeps just the first with each move. The blocks should be
// unbeaten, since this doesn't look at scores. They stay in the same order.
fn thin_out(take blocks: List<Block>, span: Span) -> List<Block> {
  claim is_thinned(result, old blocks, span)

  var kept = blocks, moves = Set<Move>()
  kept.retain(block => not block.source.span.contains(span) or moves.add(block.move()))
  kept
}

// `kept` is some of the blocks. Each of the others covers the span, and so does a kept one that
// agrees with it.
spec fn is_thinned(kept: [Block], blocks: [Block], span: Span) -> Bool {
  (every block in kept { blocks.has(block) }) and every block in blocks {
    kept.has(block) or (block.source.span.contains(span) and has_move(kept, span, block.move()))
  }
}

spec fn has_move(blocks: [Block], span: Span, move: Move) -> Bool {
  any block in blocks { block.source.span.contains(span) and block.move() == move }
}

// Of some unbeaten blocks, keeps those that could still win a base of the span outright. A tie that
// covers the span leaves only the better ones, whichever of its blocks came first.
pub fn could_win(take blocks: List<Block>, span: Span) -> List<Block> {
  claim are_untied(result, old blocks, span)

  // This is the usual case, and needs no new list.
  if blocks.count(block => block.source.span.contains(span)) <= 1 { return blocks }

  first =
    blocks.first_where(block => block.source.span.contains(span)) else panic("there are several")
  move = first.move()
  if blocks.any(block => block.source.span.contains(span) and block.move() != move) {
    blocks.filter(block => block.score > first.score)
  } else {
    thin_out(blocks, span)
  }
}

// If a tie covers the span, `kept` has just the better blocks. Otherwise they're only thinned out.
pub spec fn are_untied(kept: [Block], blocks: [Block], span: Span) -> Bool {
  if not has_tie(blocks, span) { return is_thinned(kept, blocks, span) }
  any tied in blocks {
    tied.source.span.contains(span) and every block: Block {
      kept.has(block) == (blocks.has(block) and block.score > tied.score)
    }
  }
}

spec fn has_tie(blocks: [Block], span: Span) -> Bool {
  any a in blocks {
    any b in blocks {
      a.source.span.contains(span) and b.source.span.contains(span) and a.move() != b.move()
    }
  }
}

// Applies all three rules, for `settle`. The blocks stay in the same order. Those that cover the
// span are carried into both halves, so several may only stay if they tie somewhere.
pub fn still_in_play(
  sequence: Sequence,
  span: Span,
  blocks: [Block],
  wanted: [Region],
) -> List<Block> {
  proved require search.are_apart(wanted, 0)
  claim stand_in(result, blocks, sequence, span, wanted)
  claim every block in result {
    block.source.sequence == sequence and not is_beaten(block, result, sequence, span)
  }

  nearby = unbeaten(sequence, span, blocks)
  covering = nearby.count(block => block.source.span.contains(span))

  // If just one block ends inside the span, there are too few halves left to be worth the trouble.
  if covering <= 1 or nearby.size - covering <= 1 { return nearby }

  // The contenders that cover the span all have the lowest score.
  lowest = nearby.map(block => block.score).min() else panic("there are several")
  better = nearby.filter(block => block.score > lowest)
  if cover_wanted(better, Region { sequence, span }, wanted) {
    better
  } else {
    thin_out(nearby, span)
  }
}

// Whether each wanted base of the region is in one of the blocks.
fn cover_wanted(blocks: [Block], region: Region, wanted: [Region]) -> Bool {
  proved require search.are_apart(wanted, 0)
  claim if result {
    every base in region.span.start..region.span.end {
      if search.holds(wanted, region.sequence, base) {
        any block in blocks { covers(block, region.sequence, base) }
      }
    }
  }

  covered = search.merge(blocks.map(block => block.source), 0)
  (first, end) = search.overlapping(wanted, region)
  for at in first..end {
    span = wanted[at].intersection(region) else panic("they overlap")
    part = Region { ..region, span }
    (home, _) = search.overlapping(covered, part)
    if not (covered.get(home) is some(whole) and whole.contains(part)) { return false }
  }

  true
}

// `nearby` is some of the blocks. Where another covers a wanted base of the span, one of these
// beats it, or is as good and agrees with it.
pub spec fn stand_in(
  nearby: [Block],
  blocks: [Block],
  sequence: Str,
  span: Span,
  wanted: [Region],
) -> Bool {
  (every block in nearby { blocks.has(block) }) and every base in span.start..span.end {
    every block in blocks {
      if search.holds(wanted, sequence, base) and covers(block, sequence, base) {
        any other in nearby {
          covers(other, sequence, base)
            and (other.score > block.score
              or (other.score == block.score and other.move() == block.move()))
        }
      }
    }
  }
}
