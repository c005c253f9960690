// Settles the contest between overlapping blocks, by cutting a region into stretches whose bases
// all have the same best moves. contenders.stet says how this differs from the work in
// arrivals.stet, and why.
import ./blocks { Block, Move }
import ./contenders { covers, is_best, stand_in, still_in_play }
import ./genome { Region, Sequence, Span }
import ./search

// A wanted base has no moves if no block covers it, and several if the best blocks disagree.
pub data Stretch { span: Span, moves: Set<Move> }

// These are the moves of the best blocks for the base: all of them, and no others.
pub spec fn are_best_moves(moves: Set<Move>, blocks: [Block], sequence: Str, base: Int) -> Bool {
  (every block in blocks {
    if is_best(block, blocks, sequence, base) { moves.has(block.move()) }
  })
    and moves.is_empty() == (every block in blocks { not covers(block, sequence, base) })
    and every move in moves {
      any block in blocks {
        is_best(block, blocks, sequence, base) and block.move() == move
      }
    }
}

// The stretch has the right moves for each of its bases that's wanted.
pub spec fn is_settled(stretch: Stretch, blocks: [Block], sequence: Str, wanted: [Region]) -> Bool {
  every base in stretch.span.start..stretch.span.end {
    if search.holds(wanted, sequence, base) {
      are_best_moves(stretch.moves, blocks, sequence, base)
    }
  }
}

// The stretches run from one end of the span to the other, with no gap or overlap.
pub spec fn tile(stretches: [Stretch], span: Span) -> Bool {
  stretches.size > 0
    and stretches[0].span.start == span.start
    and stretches[stretches.size - 1].span.end == span.end
    and (every i in 1..stretches.size { stretches[i - 1].span.end == stretches[i].span.start })
    and every stretch in stretches { span.contains(stretch.span) }
}

// Halves the span until no contender begins or ends inside it. That takes at most 53 levels. A half
// that has no wanted base is left without moves, since a repeat there could have millions.
pub fn settle(sequence: Sequence, span: Span, blocks: [Block], wanted: [Region]) -> List<Stretch> {
  proved require search.are_apart(wanted, 0)
  claim tile(result, span)
  claim every stretch in result { is_settled(stretch, blocks, sequence, wanted) }

  (first, end) = search.overlapping(wanted, Region { sequence, span })
  if first >= end { return [Stretch { span, moves: Set() }] }

  nearby = still_in_play(sequence, span, blocks, wanted)
  if nearby.all(block => block.source.span.contains(span)) {
    whole = Stretch { span, moves: Set.of(nearby.map(block => block.move())) }
    proof stand_ins_settle_alike(whole, blocks, nearby, sequence, span, wanted)
    return [whole]
  }

  middle = span.start + span.length() / 2
  left = settle(sequence, Span { start: span.start, end: middle }, nearby, wanted)
  right = settle(sequence, Span { start: middle, end: span.end }, nearby, wanted)
  prove every stretch in left { is_settled(stretch, blocks, sequence, wanted) } by {
    stand_ins_settle_alike(stretch, blocks, nearby, sequence, span, wanted)
  }

  prove every stretch in right { is_settled(stretch, blocks, sequence, wanted) } by {
    stand_ins_settle_alike(stretch, blocks, nearby, sequence, span, wanted)
  }

  proof seam_can_close(left[left.size - 1], right[0], blocks, sequence, wanted)
  close_seam(left, right)
}

proof fn seam_can_close(
  left: Stretch,
  right: Stretch,
  blocks: [Block],
  sequence: Str,
  wanted: [Region],
) {
  require is_settled(left, blocks, sequence, wanted), is_settled(right, blocks, sequence, wanted)
  require left.span.end == right.span.start
  claim if left.moves == right.moves {
    is_settled(
      Stretch { ..left, span: Span { start: left.span.start, end: right.span.end } },
      blocks,
      sequence,
      wanted,
    )
  }
}

proof fn stand_ins_settle_alike(
  stretch: Stretch,
  blocks: [Block],
  nearby: [Block],
  sequence: Str,
  span: Span,
  wanted: [Region],
) {
  require span.contains(stretch.span), is_settled(stretch, nearby, sequence, wanted)
  require stand_in(nearby, blocks, sequence, span, wanted)
  claim is_settled(stretch, blocks, sequence, wanted)
}

// Puts two halves together. The stretches at the seam become one if their moves are the same, so
// that a feature isn't called split just because of where a block or a half ended.
fn close_seam(take left: List<Stretch>, take right: List<Stretch>) -> List<Stretch> {
  var all = left, rest = right
  edit last = all[all.size - 1]
  if last.moves == rest[0].moves {
    last.span = Span { start: last.span.start, end: rest.remove(0).span.end }
  }

  all + rest
}
