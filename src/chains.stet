// Joins a feature's pieces across small insertions and deletions. That only groups the pieces, so
// each keeps its own fate.
import ./atlas { Piece }
import ./blocks { Landing }
import ./carried { Carried }
import ./genome { Position, Region, Span }

// What the figure and the list count as one piece. It's a piece by itself, or else mapped pieces
// that joined, with the unaligned ones between them.
pub type Chain { pub readonly pieces: [Piece] }

pub fn Chain.is_joined(self) -> Bool { @pieces.size > 1 }

// Its whole stretch of the old edition.
pub fn Chain.source(self) -> Span {
  Span { start: @pieces[0].source.start, end: @pieces[@pieces.size - 1].source.end }
}

// Its whole stretch of the new edition, or none if it's unmapped.
pub fn Chain.landing(self) -> Landing? {
  :mapped(first) = @pieces[0].fate else return none
  :mapped(last) = @pieces[@pieces.size - 1].fate else panic("a chain ends with a mapped piece")
  (a, b) = (first.region.span, last.region.span)
  span = Span { start: min(a.start, b.start), end: max(a.end, b.end) }
  Landing { ..first, region: Region { ..first.region, span } }
}

// What a join crosses. A lost stretch is in the old edition, and a gained one is in the new.
pub type Change = lost | gained
pub data Gap { change: Change, span: Span }

// Returns the gaps join by join, lost before gained.
pub fn Chain.gaps(self) -> List<Gap> {
  var gaps = List<Gap>(), previous = 0
  for at in 1..@pieces.size {
    :mapped(there) = @pieces[at].fate else continue
    :mapped(here) = @pieces[previous].fate else panic("a chain starts with a mapped piece")
    if Span.from_zero(@pieces[previous].source.end, @pieces[at].source.start) is some(span) {
      gaps.push(Gap { change: :lost, span })
    }

    (start, end) = between(here, there)
    if Span.from_zero(start, end) is some(span) { gaps.push(Gap { change: :gained, span }) }
    previous = at
  }

  gaps
}

pub fn bases_in(gaps: [Gap], change: Change) -> Int {
  gaps.sum(gap => if gap.change == change { gap.span.length() } else { 0 })
}

// Returns the feature's chains, in order. `max_join` is the most bases that a join may cross in
// each edition, and 0 turns joining off.
pub fn chains_of(carried: Carried, max_join: Position) -> List<Chain> {
  var chains = List<Chain>(), first = 0
  while first < carried.pieces.size {
    var last = first
    while partner(carried.pieces, last, max_join) is some(next) { last = next }
    chains.push(Chain { pieces: carried.pieces[first..last + 1] })
    first = last + 1
  }

  chains
}

// Returns the index of the later piece that this one joins.
fn partner(pieces: [Piece], at: Int, max_join: Position) -> Int? {
  if max_join == 0 { return none }
  :mapped(here) = pieces[at].fate else return none
  next = at + 1 + try pieces[at + 1..].find_where(piece => piece.fate is not :unaligned)
  :mapped(there) = pieces[next].fate else return none
  if here.region.sequence != there.region.sequence or here.is_flipped != there.is_flipped {
    return none
  }

  lost = pieces[next].source.start - pieces[at].source.end
  (start, end) = between(here, there)
  if lost <= max_join and 0 <= end - start <= max_join { next } else { none }
}

// The start and end of what lies between where a piece lands and where the next one does. The end
// is below the start if they overlap, or are in the wrong order.
fn between(here: Landing, there: Landing) -> (Int, Int) {
  (a, b) = (here.region.span, there.region.span)
  if here.is_flipped { (b.end, a.start) } else { (a.end, b.start) }
}
