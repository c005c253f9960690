// Settles the contest between overlapping blocks, by cutting a region into stretches whose bases
// all have the same best moves.
import ./blocks { Block, Move }
import ./genome { Region, Span }

// There are no moves if no block covers the span, and several if the best blocks disagree.
pub data Stretch { span: Span, moves: Set<Move> }

pub spec fn covers(block: Block, sequence: Str, base: Int) -> Bool {
  block.source.sequence == sequence and block.source.span.has(base)
}

// The block covers the base, and no other that does has a higher score.
pub spec fn is_best(block: Block, blocks: [Block], sequence: Str, base: Int) -> Bool {
  covers(block, sequence, base) and every rival in blocks {
    if covers(rival, sequence, base) { rival.score <= block.score }
  }
}

// These are the moves of the best blocks for the base: all of them, and no others.
pub spec fn are_best_moves(moves: Set<Move>, blocks: [Block], sequence: Str, base: Int) -> Bool {
  (every block in blocks {
    if is_best(block, blocks, sequence, base) { moves.has(block.move()) }
  })
    and moves.is_empty() == (every block in blocks { not covers(block, sequence, base) })
    and every move in moves {
      any block in blocks {
        is_best(block, blocks, sequence, base) and block.move() == move
      }
    }
}

pub spec fn is_settled(stretch: Stretch, blocks: [Block], sequence: Str) -> Bool {
  every base in stretch.span.start..stretch.span.end {
    are_best_moves(stretch.moves, blocks, sequence, base)
  }
}

// The stretches run from one end of the span to the other, with no gap or overlap.
pub spec fn tile(stretches: [Stretch], span: Span) -> Bool {
  stretches.size > 0
    and stretches[0].span.start == span.start
    and stretches[stretches.size - 1].span.end == span.end
    and (every i in 1..stretches.size { stretches[i - 1].span.end == stretches[i].span.start })
    and every stretch in stretches { span.contains(stretch.span) }
}

// Halves the span until no block begins or ends inside it. That takes at most 53 levels.
pub fn settle(sequence: Str, span: Span, blocks: [Block]) -> List<Stretch> {
  claim tile(result, span)
  claim every stretch in result { is_settled(stretch, blocks, sequence) }

  nearby = blocks.filter(block => {
    block.source.sequence == sequence and block.source.span.overlaps(span)
  })

  if nearby.all(block => block.source.span.contains(span)) {
    whole = Stretch { span, moves: top_moves(nearby) }
    proof distant_blocks_do_not_matter(whole, blocks, nearby, sequence, span)
    return [whole]
  }

  middle = span.start + span.length() / 2
  left = settle(sequence, Span { start: span.start, end: middle }, nearby)
  right = settle(sequence, Span { start: middle, end: span.end }, nearby)
  prove every stretch in left { is_settled(stretch, blocks, sequence) } by {
    distant_blocks_do_not_matter(stretch, blocks, nearby, sequence, span)
  }

  prove every stretch in right { is_settled(stretch, blocks, sequence) } by {
    distant_blocks_do_not_matter(stretch, blocks, nearby, sequence, span)
  }

  proof seam_can_close(left[left.size - 1], right[0], blocks, sequence)
  join(left, right)
}

proof fn seam_can_close(left: Stretch, right: Stretch, blocks: [Block], sequence: Str) {
  require is_settled(left, blocks, sequence), is_settled(right, blocks, sequence)
  require left.span.end == right.span.start
  claim if left.moves == right.moves {
    is_settled(
      Stretch { ..left, span: Span { start: left.span.start, end: right.span.end } },
      blocks,
      sequence,
    )
  }
}

proof fn distant_blocks_do_not_matter(
  stretch: Stretch,
  blocks: [Block],
  nearby: [Block],
  sequence: Str,
  span: Span,
) {
  require span.contains(stretch.span), is_settled(stretch, nearby, sequence)
  require every block in nearby { blocks.has(block) }
  require every block in blocks {
    if block.source.sequence == sequence and block.source.span.overlaps(span) { nearby.has(block) }
  }

  claim is_settled(stretch, blocks, sequence)
}

fn top_moves(blocks: [Block]) -> Set<Move> {
  claim result.is_empty() == blocks.is_empty()
  claim every block in blocks {
    if blocks.all(rival => rival.score <= block.score) { result.has(block.move()) }
  }

  claim every move in result {
    any block in blocks {
      blocks.all(rival => rival.score <= block.score) and block.move() == move
    }
  }

  top = blocks.max_by(block => block.score) else return Set()
  Set.of(blocks.filter(block => block.score == top.score).map(block => block.move()))
}

// Closes the seam if the moves are the same on both sides, so that a feature isn't called split
// just because of where a block or a half ended.
fn join(take left: List<Stretch>, take right: List<Stretch>) -> List<Stretch> {
  var joined = left, rest = right
  edit last = joined[joined.size - 1]
  if last.moves == rest[0].moves {
    last.span = Span { start: last.span.start, end: rest.remove(0).span.end }
  }

  joined + rest
}
