// Carries features from one edition to another, piece by piece.
import ./blocks { Block, Landing }
import ./contenders { covers, is_best }
import ./genome { Region, Span }
import ./search
import ./stretches { Stretch, are_best_moves, is_settled, settle, tile }

// What became of a piece. One that's unaligned or tied is unmapped.
pub type Fate = mapped(Landing) | unaligned | tied(List<Landing>)

pub data Piece { source: Span, fate: Fate }

// Returns the bases of the view that the piece lands on, if there are any.
pub fn Piece.visible_span(self, view: Region) -> Span? {
  // A tied or unaligned piece is never visible, and a mapped one is visible just where it landed.
  claim every base: Int {
    (result is some(span) and span.has(base))
      == (@fate is :mapped(landing)
        and landing.region.has(view.sequence, base)
        and view.span.has(base))
  }

  :mapped(landing) = @fate else return none
  landing.region.intersection(view)
}

// Each piece starts where the one before it ends.
pub spec fn are_in_a_row(pieces: [Piece]) -> Bool {
  every i in 1..pieces.size { pieces[i - 1].source.end == pieces[i].source.start }
}

// What becomes of the wanted bases of a region. It's worked out once, for all the features in it.
pub type Atlas {
  pub readonly region: Region,
  pub readonly blocks: List<Block>,
  pub readonly wanted: List<Region>,
  stretches: List<Stretch>,
}
  claim tile(@stretches, @region.span)
  claim every stretch in @stretches { is_settled(stretch, @blocks, @region.sequence, @wanted) }

// `blocks` must have every block that starts from the region, wherever it leads. `places` are
// where the features are.
pub fn Atlas.new(take region: Region, take blocks: List<Block>, places: [Region]) -> Atlas {
  claim result.region == region and result.blocks == blocks
  claim every place in places {
    if region.contains(place) { result.can_carry(place.span) }
  }

  wanted = search.merge(places, 0)
  Atlas { stretches: settle(region.sequence, region.span, blocks, wanted), region, blocks, wanted }
}

pub spec fn Atlas.can_carry(self, span: Span) -> Bool {
  @region.span.contains(span)
    and every base in span.start..span.end { search.holds(@wanted, @region.sequence, base) }
}

// The block and the landing agree on where this base of the piece goes, and in which direction.
spec fn agree(block: Block, landing: Landing, piece: Span, base: Int) -> Bool {
  landing.region.sequence == block.target.sequence
    and landing.is_flipped == block.is_flipped
    and landing.position(base - piece.start) == block.destination(base)
    and landing.region.span.length() == piece.length()
}

// The piece's fate is what the blocks say of this base.
spec fn is_faithful(piece: Piece, base: Int, blocks: [Block], sequence: Str) -> Bool {
  match piece.fate {
    :unaligned => every block in blocks { not covers(block, sequence, base) }

    // No equally good block sends the base anywhere else.
    :mapped(landing) => (any block in blocks { is_best(block, blocks, sequence, base) })
      and every block in blocks {
        if is_best(block, blocks, sequence, base) { agree(block, landing, piece.source, base) }
      }

    // There really are two destinations, and the list has all the best ones and no others.
    :tied(landings) => landings.size >= 2
      and landings[0] != landings[1]
      and (every block in blocks {
        if is_best(block, blocks, sequence, base) {
          any landing in landings { agree(block, landing, piece.source, base) }
        }
      })
      and every landing in landings {
        any block in blocks {
          is_best(block, blocks, sequence, base) and agree(block, landing, piece.source, base)
        }
      }
  }
}

pub spec fn is_faithful_throughout(piece: Piece, blocks: [Block], sequence: Str) -> Bool {
  every base in piece.source.start..piece.source.end { is_faithful(piece, base, blocks, sequence) }
}

// `nearby` has just those of the blocks that start from the region.
pub proof fn distant_blocks_do_not_matter(
  pieces: [Piece],
  blocks: [Block],
  nearby: [Block],
  region: Region,
) {
  require every block: Block {
    nearby.has(block) == (blocks.has(block) and block.source.overlaps(region))
  }

  require every piece in pieces {
    region.span.contains(piece.source) and is_faithful_throughout(piece, nearby, region.sequence)
  }

  claim every piece in pieces { is_faithful_throughout(piece, blocks, region.sequence) }

  prove every base in region.span.start..region.span.end {
    every block: Block {
      (blocks.has(block) and is_best(block, blocks, region.sequence, base))
        == (nearby.has(block) and is_best(block, nearby, region.sequence, base))
    }
  }
}

// Returns the pieces of a feature's span, in order.
pub fn Atlas.carry(self, span: Span) -> List<Piece> {
  require @region.span.contains(span)
  proved require @can_carry(span)

  // The lengths add up exactly.
  claim result.sum(piece => piece.source.length()) == span.length()

  // No base is lost or counted twice.
  claim every base in span.start..span.end { result.count(piece => piece.source.has(base)) == 1 }
  claim every piece in result { is_faithful_throughout(piece, @blocks, @region.sequence) }
  claim every piece in result { span.contains(piece.source) }
  claim are_in_a_row(result)

  var pieces = List<Piece>(), done = span.start
  var index = @stretches.partition_point(stretch => stretch.span.end <= span.start)
  while done < span.end {
    invariant if done < span.end {
      0 <= index < @stretches.size and @stretches[index].span.has(done)
    }

    // The pieces so far hold each base before `done` once, and none after it.
    invariant every base in span.start..span.end {
      pieces.count(piece => piece.source.has(base)) == if base < done { 1 } else { 0 }
    }

    invariant are_in_a_row(pieces) and if pieces.last() is some(last) { last.source.end == done }

    stretch = @stretches[index]
    source = Span { start: done, end: min(stretch.span.end, span.end) }
    pieces.push(@cut(stretch, source))
    done = source.end
    index += 1
  }

  pieces
}

fn Atlas.cut(self, stretch: Stretch, source: Span) -> Piece {
  proved require stretch.span.contains(source),
    is_settled(stretch, @blocks, @region.sequence, @wanted)
  proved require @can_carry(source)
  claim result.source == source
  claim is_faithful_throughout(result, @blocks, @region.sequence)

  landings = stretch.moves.keys().map(move => move.apply(source))
  fate: Fate = match landings {
    [] => :unaligned
    [only] => :mapped(only)
    else => :tied(landings)
  }

  Piece { source, fate }
}
