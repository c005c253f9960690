// Alignment blocks, each of which says how one stretch moved or flipped between two editions.
import ./genome { Region, Sequence, Span, Strand, opposite }

// `source` is in the edition that a feature was recorded against, and `target` is in the figure's.
// Where blocks compete for a base, a higher score is better.
pub data Block { source: Region, target: Region, is_flipped: Bool, score: Int }
  where source.span.length() == target.span.length()

// Where the block sends a base. This is the definition that the claims are measured against.
pub spec fn Block.destination(self, base: Int) -> Int {
  along = base - @source.span.start
  if @is_flipped { @target.span.end - 1 - along } else { @target.span.start + along }
}

// The same alignment, read from the target to the source.
pub fn Block.inverse(self) -> Block {
  claim every base: Int { result.destination(@destination(base)) == base }

  Block { ..self, source: @target, target: @source }
}

// What a block does to a base, apart from which bases it covers. Two blocks agree about a base
// exactly when their moves are equal, however each was cut.
pub data Move { sequence: Sequence, is_flipped: Bool, offset: Int }

pub spec fn Move.destination(self, base: Int) -> Int {
  if @is_flipped { @offset - 1 - base } else { @offset + base }
}

pub fn Block.move(self) -> Move {
  claim result.sequence == @target.sequence and result.is_flipped == @is_flipped
  claim every base: Int { result.destination(base) == @destination(base) }

  (from, to) = (@source.span, @target.span)
  offset = if @is_flipped { to.end + from.start } else { to.start - from.start }
  Move { sequence: @target.sequence, is_flipped: @is_flipped, offset }
}

// Where a stretch of bases ends up.
pub data Landing { region: Region, is_flipped: Bool }

// Where the base that's `along` bases from the stretch's start ends up.
pub spec fn Landing.position(self, along: Int) -> Int {
  if @is_flipped { @region.span.end - 1 - along } else { @region.span.start + along }
}

// The span must be covered by blocks that make this move.
pub fn Move.apply(self, span: Span) -> Landing {
  claim result.region.sequence == @sequence and result.is_flipped == @is_flipped
  claim result.region.span.length() == span.length()
  claim every base: Int { result.position(base - span.start) == @destination(base) }

  start = if @is_flipped { @offset - span.end } else { @offset + span.start }
  landed = Span { start, end: start + span.length() }
  Landing { region: Region { sequence: @sequence, span: landed }, is_flipped: @is_flipped }
}

// The direction of a feature that was on `strand`, once it has landed.
pub fn Landing.strand(self, strand: Strand) -> Strand {
  claim (result != strand) == (@is_flipped and strand != :unknown)

  // A gene is never read backwards: it still runs from the base where it began toward the next one.
  claim step(result) == @position(step(strand)) - @position(0)

  if @is_flipped { opposite(strand) } else { strand }
}

// How a position changes from one base of a gene to the next.
spec fn step(strand: Strand) -> Int {
  match strand {
    :forward => 1
    :backward => -1
    :unknown => 0
  }
}
