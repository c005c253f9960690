// Drops the blocks that have no say in a span. stretches.stet and arrivals.stet both judge a region
// by halving it until no block ends inside, and a block that covers a span goes into both of its
// halves. A repeat's many copies would reach every half, unless they were dropped on the way down.
//
// A block has no say in a span if:
// 1. It misses the span, or a better block covers all of it (`unbeaten`).
// 2. It covers the span, and earlier blocks that do too already say all that it would (`thin_out`).
// 3. Better blocks, between them, cover each base that's wanted (`cover_wanted`).
//
// Two differences between the modules matter.
// - How much of a tie they need. `settle` gives every destination, for the bases that a feature is
//   on. Any number of blocks may then tie over a span, so it needs the third rule to be rid of them
//   where they lose. In `arrivals` a tie marks nothing, so two destinations are enough, and the
//   first two rules leave so few blocks that it doesn't need the third.
// - Where they cut. `arrivals` cuts at the middle one of the blocks' ends, which leaves half of
//   them on each side. `settle` cuts at the middle base. That's no quicker, but its cuts can show
//   in the order of a tie's destinations, so moving them would change what's printed. Stretches
//   that touch and have the same moves all get the first one's order, and an unwanted half keeps
//   two apart.
import ./blocks { Block, Move }
import ./genome { Region, Sequence, Span }
import ./search

pub spec fn covers(block: Block, sequence: Str, base: Int) -> Bool {
  block.source.sequence == sequence and block.source.span.has(base)
}

// The block covers the base, and no other that does has a higher score.
pub spec fn is_best(block: Block, blocks: [Block], sequence: Str, base: Int) -> Bool {
  covers(block, sequence, base) and every rival in blocks {
    if covers(rival, sequence, base) { rival.score <= block.score }
  }
}

// Returns the blocks that reach into the span, apart from those that lose to one that covers all of
// it. So those that are left and cover it all have the same score.
pub fn unbeaten(sequence: Str, span: Span, blocks: [Block]) -> List<Block> {
  claim are_contenders(result, blocks, sequence, span)
  claim every block in result {
    block.source.sequence == sequence and not is_beaten(block, result, sequence, span)
  }

  var nearby = blocks.filter(block => {
    block.source.sequence == sequence and block.source.span.overlaps(span)
  })

  scores = nearby.filter_map(block => {
    if block.source.span.contains(span) { block.score } else { none }
  })

  if scores.max() is some(to_beat) { nearby.retain(block => block.score >= to_beat) }
  nearby
}

// One of the rivals is better than the block, and covers the whole span.
pub spec fn is_beaten(block: Block, rivals: [Block], sequence: Str, span: Span) -> Bool {
  any rival in rivals {
    rival.source.sequence == sequence
      and rival.source.span.contains(span)
      and rival.score > block.score
  }
}

// `nearby` is some of the blocks, and each of the others misses the span or is beaten there.
pub spec fn are_contenders(nearby: [Block], blocks: [Block], sequence: Str, span: Span) -> Bool {
  (every block in nearby { blocks.has(block) }) and every block in blocks {
    if block.source.sequence == sequence and block.source.span.overlaps(span) {
      nearby.has(block) or is_beaten(block, nearby, sequence, span)
    }
  }
}

// How much of a tie a caller needs.
pub type Enough = every_move | two_moves

// Of the blocks that cover the span, keeps just the first with each move, until there are enough.
// The blocks should be unbeaten, since this doesn't look at scores. They stay in the same order.
pub fn thin_out(take blocks: List<Block>, span: Span, enough: Enough) -> List<Block> {
  claim is_thinned(result, old blocks, span, enough)
  claim if enough == :two_moves and (every block in result { block.source.span.contains(span) }) {
    result.size <= 1 or (result.size == 2 and result[0].move() != result[1].move())
  }

  // This is the usual case, and needs no new list.
  if blocks.count(block => block.source.span.contains(span)) <= 1 { return blocks }

  var kept = List<Block>(), moves = Set<Move>()
  for at, block in take blocks {
    invariant every move: Move { moves.has(move) == has_move(kept, span, move) }
    invariant is_thinned(kept, (old blocks)[..at], span, enough)
    invariant if enough == :two_moves { moves.size <= 2 }
    invariant if moves.size >= 2 { has_tie(kept, span) }
    invariant if (every each in kept { each.source.span.contains(span) }) {
      kept.size == moves.size and if kept.size >= 2 { kept[0].move() != kept[1].move() }
    }

    has_enough = enough == :two_moves and moves.size == 2
    if not block.source.span.contains(span) or (not has_enough and moves.add(block.move())) {
      kept.push(block)
    }
  }

  kept
}

// `kept` is some of the blocks. Each of the others covers the span, and so does a kept one that
// agrees with it, or else two that disagree with each other, if that's enough.
pub spec fn is_thinned(kept: [Block], blocks: [Block], span: Span, enough: Enough) -> Bool {
  (every block in kept { blocks.has(block) }) and every block in blocks {
    kept.has(block)
      or (block.source.span.contains(span)
        and (has_move(kept, span, block.move()) or (enough == :two_moves and has_tie(kept, span))))
  }
}

spec fn has_move(blocks: [Block], span: Span, move: Move) -> Bool {
  any block in blocks { block.source.span.contains(span) and block.move() == move }
}

spec fn has_tie(blocks: [Block], span: Span) -> Bool {
  any a in blocks {
    any b in blocks {
      a.source.span.contains(span) and b.source.span.contains(span) and a.move() != b.move()
    }
  }
}

// Applies all three rules, for `settle`. The blocks stay in the same order. Those that cover the
// span are carried into both halves, so several may only stay if they tie somewhere.
pub fn still_in_play(
  sequence: Sequence,
  span: Span,
  blocks: [Block],
  wanted: [Region],
) -> List<Block> {
  proved require search.are_apart(wanted, 0)
  claim stand_in(result, blocks, sequence, span, wanted)
  claim every block in result {
    block.source.sequence == sequence and not is_beaten(block, result, sequence, span)
  }

  nearby = unbeaten(sequence, span, blocks)
  covering = nearby.count(block => block.source.span.contains(span))

  // If just one block ends inside the span, there are too few halves left to be worth the trouble.
  if covering <= 1 or nearby.size - covering <= 1 { return nearby }

  // The contenders that cover the span all have the lowest score.
  lowest = nearby.map(block => block.score).min() else panic("there are several")
  better = nearby.filter(block => block.score > lowest)
  if cover_wanted(better, Region { sequence, span }, wanted) {
    better
  } else {
    thin_out(nearby, span, :every_move)
  }
}

// Whether each wanted base of the region is in one of the blocks.
fn cover_wanted(blocks: [Block], region: Region, wanted: [Region]) -> Bool {
  proved require search.are_apart(wanted, 0)
  claim if result {
    every base in region.span.start..region.span.end {
      if search.holds(wanted, region.sequence, base) {
        any block in blocks { covers(block, region.sequence, base) }
      }
    }
  }

  covered = search.merge(blocks.map(block => block.source), 0)
  (first, end) = search.overlapping(wanted, region)
  for at in first..end {
    span = wanted[at].intersection(region) else panic("they overlap")
    part = Region { ..region, span }
    (home, _) = search.overlapping(covered, part)
    if not (covered.get(home) is some(whole) and whole.contains(part)) { return false }
  }

  true
}

// `nearby` is some of the blocks. Where another covers a wanted base of the span, one of these
// beats it, or is as good and agrees with it.
pub spec fn stand_in(
  nearby: [Block],
  blocks: [Block],
  sequence: Str,
  span: Span,
  wanted: [Region],
) -> Bool {
  (every block in nearby { blocks.has(block) }) and every base in span.start..span.end {
    every block in blocks {
      if search.holds(wanted, sequence, base) and covers(block, sequence, base) {
        any other in nearby {
          covers(other, sequence, base)
            and (other.score > block.score
              or (other.score == block.score and other.move() == block.move()))
        }
      }
    }
  }
}
