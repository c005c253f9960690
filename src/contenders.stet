// Drops the blocks that have no say in a span.
import ./blocks { Block, Move }
import ./genome { Region, Sequence, Span }
import ./search

pub spec fn covers(block: Block, sequence: Str, base: Int) -> Bool {
  block.source.sequence == sequence and block.source.span.has(base)
}

// The block covers the base, and no other that does has a higher score.
pub spec fn is_best(block: Block, blocks: [Block], sequence: Str, base: Int) -> Bool {
  covers(block, sequence, base) and every rival in blocks {
    if covers(rival, sequence, base) { rival.score <= block.score }
  }
}

// Returns the contenders that have a say in the span's wanted bases, in the same order. Those that
// cover all of it are carried into both halves, so several may only stay if they tie somewhere.
pub fn still_in_play(
  sequence: Sequence,
  span: Span,
  blocks: [Block],
  wanted: [Region],
) -> List<Block> {
  proved require search.are_apart(wanted, 0)
  claim stand_in(result, blocks, sequence, span, wanted)
  claim every block in result {
    block.source.sequence == sequence and not is_beaten(block, result, sequence, span)
  }

  nearby = unbeaten(sequence, span, blocks)
  covering = nearby.count(block => block.source.span.contains(span))

  // If just one block ends inside the span, there are too few halves left to be worth the trouble.
  if covering <= 1 or nearby.size - covering <= 1 { return nearby }

  // The contenders that cover the span all have the lowest score.
  lowest = nearby.map(block => block.score).min() else panic("there are several")
  better = nearby.filter(block => block.score > lowest)
  if cover_wanted(better, Region { sequence, span }, wanted) {
    better
  } else {
    without_echoes(nearby, span)
  }
}

// Whether each wanted base of the region is in one of the blocks.
fn cover_wanted(blocks: [Block], region: Region, wanted: [Region]) -> Bool {
  proved require search.are_apart(wanted, 0)
  claim if result {
    every base in region.span.start..region.span.end {
      if search.holds(wanted, region.sequence, base) {
        any block in blocks { covers(block, region.sequence, base) }
      }
    }
  }

  covered = search.merge(blocks.map(block => block.source), 0)
  (first, end) = search.overlapping(wanted, region)
  for at in first..end {
    span = wanted[at].intersection(region) else panic("they overlap")
    part = Region { ..region, span }
    (home, _) = search.overlapping(covered, part)
    if not (covered.get(home) is some(whole) and whole.contains(part)) { return false }
  }

  true
}

// Leaves out each block that covers the span, if an earlier one does so with its move and score.
fn without_echoes(take blocks: List<Block>, span: Span) -> List<Block> {
  claim every block in result { (old blocks).has(block) }
  claim every block in old blocks {
    result.has(block)
      or (block.source.span.contains(span) and has_vote(result, span, block.move(), block.score))
  }

  var kept = List<Block>(), votes = Set<(Move, Int)>()
  for at, block in take blocks {
    invariant every (move, score) in votes { has_vote(kept, span, move, score) }
    invariant every done in (old blocks)[..at] {
      kept.has(done) or (done.source.span.contains(span) and votes.has((done.move(), done.score)))
    }

    if not block.source.span.contains(span) or votes.add((block.move(), block.score)) {
      kept.push(block)
    }
  }

  kept
}

spec fn has_vote(blocks: [Block], span: Span, move: Move, score: Int) -> Bool {
  any block in blocks {
    block.source.span.contains(span) and block.move() == move and block.score == score
  }
}

// `nearby` is some of the blocks. Where another covers a wanted base of the span, one of these
// beats it, or is as good and agrees with it.
pub spec fn stand_in(
  nearby: [Block],
  blocks: [Block],
  sequence: Str,
  span: Span,
  wanted: [Region],
) -> Bool {
  (every block in nearby { blocks.has(block) }) and every base in span.start..span.end {
    every block in blocks {
      if search.holds(wanted, sequence, base) and covers(block, sequence, base) {
        any other in nearby {
          covers(other, sequence, base)
            and (other.score > block.score
              or (other.score == block.score and other.move() == block.move()))
        }
      }
    }
  }
}

// Returns the blocks that reach into the span, apart from those that lose to one that covers all of
// it. Otherwise a repeat's many worse copies would be carried into every half.
pub fn unbeaten(sequence: Str, span: Span, blocks: [Block]) -> List<Block> {
  claim are_contenders(result, blocks, sequence, span)
  claim every block in result {
    block.source.sequence == sequence and not is_beaten(block, result, sequence, span)
  }

  var nearby = blocks.filter(block => {
    block.source.sequence == sequence and block.source.span.overlaps(span)
  })

  scores = nearby.filter_map(block => {
    if block.source.span.contains(span) { block.score } else { none }
  })

  if scores.max() is some(to_beat) { nearby.retain(block => block.score >= to_beat) }
  nearby
}

// One of the rivals is better than the block, and covers the whole span.
pub spec fn is_beaten(block: Block, rivals: [Block], sequence: Str, span: Span) -> Bool {
  any rival in rivals {
    rival.source.sequence == sequence
      and rival.source.span.contains(span)
      and rival.score > block.score
  }
}

// `nearby` is some of the blocks, and each of the others misses the span or is beaten there.
pub spec fn are_contenders(nearby: [Block], blocks: [Block], sequence: Str, span: Span) -> Bool {
  (every block in nearby { blocks.has(block) }) and every block in blocks {
    if block.source.sequence == sequence and block.source.span.overlaps(span) {
      nearby.has(block) or is_beaten(block, nearby, sequence, span)
    }
  }
}
