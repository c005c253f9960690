// Joins a feature's pieces across small insertions and deletions. That only groups the pieces, so
// each keeps its own fate.
import ./atlas { Piece, are_in_a_row }
import ./blocks { Landing }
import ./carried { Carried }
import ./genome { Position, Region, Span, shown }

// What the figure and the list count as one piece. It's a piece by itself, or else mapped pieces
// that joined, with the unaligned ones between them.
pub type Chain { pub readonly pieces: [Piece] }
  claim @pieces.size > 0 and are_in_a_row(@pieces)
  claim every piece in @pieces {
    if piece.fate is :mapped(landing) { landing.region.span.length() == piece.source.length() }
  }

  // A joined piece has no tie in it, and no unmapped bases at either end.
  claim if @pieces.size > 1 { is_linked(@pieces) }

spec fn is_linked(pieces: [Piece]) -> Bool {
  pieces[0].fate is :mapped(_)
    and pieces[pieces.size - 1].fate is :mapped(_)
    and (every piece in pieces { piece.fate is not :tied(_) })
    and every j in 0..pieces.size {
      every i in 0..j {
        if pieces[i].fate is :mapped(a) and pieces[j].fate is :mapped(b) { follows(a, b) }
      }
    }
}

// The second is on the same sequence, the same way round, and wholly past the first.
spec fn follows(first: Landing, second: Landing) -> Bool {
  first.region.sequence == second.region.sequence
    and first.is_flipped == second.is_flipped
    and distance(first, second) >= 0
}

// How many bases are skipped between the first one's last base and the second one's first.
spec fn distance(first: Landing, second: Landing) -> Int {
  step = second.position(0) - first.position(first.region.span.length() - 1)
  if first.is_flipped { -step - 1 } else { step - 1 }
}

// The rule for when the piece at `i` joins the one at `j`.
spec fn joins(pieces: [Piece], i: Int, j: Int, max_join: Int) -> Bool {
  max_join > 0
    and 0 <= i < j < pieces.size
    and pieces[i].fate is :mapped(first)
    and pieces[j].fate is :mapped(second)
    and (every k in i + 1..j { pieces[k].fate is :unaligned })
    and pieces[j].source.start - pieces[i].source.end <= max_join
    and follows(first, second)
    and distance(first, second) <= max_join
}

// Some join crosses from before the piece at `at` to it or beyond.
pub spec fn is_bridged(pieces: [Piece], at: Int, max_join: Int) -> Bool {
  any i in 0..at {
    any j in at..pieces.size { joins(pieces, i, j, max_join) }
  }
}

pub fn Chain.is_joined(self) -> Bool { @pieces.size > 1 }

// Its whole stretch of the old edition.
pub fn Chain.source(self) -> Span {
  claim result.length() == @pieces.sum(piece => piece.source.length())
  claim every piece in @pieces { result.contains(piece.source) }

  Span { start: @pieces[0].source.start, end: @pieces[@pieces.size - 1].source.end }
}

// Its whole stretch of the new edition, or none if it's unmapped.
pub fn Chain.landing(self) -> Landing? {
  claim (result is none) == every piece in @pieces { piece.fate is not :mapped(_) }

  // It runs from the lowest base that's landed on to the highest, and has the pieces' direction.
  claim every piece in @pieces {
    if piece.fate is :mapped(part) {
      result is some(whole)
        and whole.region.contains(part.region)
        and whole.is_flipped == part.is_flipped
    }
  }

  claim if result is some(whole) {
    lands_on(@pieces, whole.region.span.start) and lands_on(@pieces, whole.region.span.end - 1)
  }

  :mapped(first) = @pieces[0].fate else return none
  :mapped(last) = @pieces[@pieces.size - 1].fate else panic("a chain ends with a mapped piece")
  (a, b) = (first.region.span, last.region.span)
  span = Span { start: min(a.start, b.start), end: max(a.end, b.end) }
  Landing { ..first, region: Region { ..first.region, span } }
}

spec fn lands_on(pieces: [Piece], base: Int) -> Bool {
  any piece in pieces {
    piece.fate is :mapped(landing) and landing.region.span.has(base)
  }
}

// Whether any of the chain's own bases lands in the view. Those that it gained don't count.
pub fn Chain.is_visible(self, view: Region) -> Bool {
  claim result == any piece in @pieces {
    piece.fate is :mapped(landing) and landing.region.overlaps(view)
  }

  @pieces.any(piece => piece.visible_span(view) is not none)
}

// What a join crosses. A lost stretch is in the old edition, and a gained one is in the new.
pub type Change = lost | gained
pub data Gap { change: Change, span: Span }

// Returns the gaps join by join, lost before gained.
pub fn Chain.gaps(self) -> List<Gap> {
  // It adds up in both editions.
  claim if @landing() is some(whole) {
    @source().length() - total(result, :lost) + total(result, :gained) == whole.region.span.length()
  }

  // What's lost is just the bases that no block covers.
  claim every base: Int {
    if @is_joined() {
      has_base(result, :lost, base)
        == any piece in @pieces { piece.fate is :unaligned and piece.source.has(base) }
    }
  }

  // What's gained is just the bases of its new stretch that none of its own lands on.
  claim every base: Int {
    if @landing() is some(whole) {
      has_base(result, :gained, base)
        == (whole.region.span.has(base) and not lands_on(@pieces, base))
    }
  }

  var gaps = List<Gap>(), previous = 0
  proof row_is_ordered(@pieces)
  for at in 1..@pieces.size {
    invariant 0 <= previous < at and every k in previous + 1..at { @pieces[k].fate is :unaligned }
    invariant if @is_joined() { @pieces[previous].fate is :mapped(_) }
    invariant adds_up(@pieces, previous, gaps)
    invariant has_losses(@pieces, previous, gaps)
    invariant has_gains(@pieces, previous, gaps)

    :mapped(there) = @pieces[at].fate else continue
    :mapped(here) = @pieces[previous].fate else panic("a chain starts with a mapped piece")
    if Span.from_zero(@pieces[previous].source.end, @pieces[at].source.start) is some(span) {
      gaps.push(Gap { change: :lost, span })
    }

    proof row_has_no_holes(@pieces, previous, at)
    (start, end) = between(here, there)
    if Span.from_zero(start, end) is some(span) { gaps.push(Gap { change: :gained, span }) }
    previous = at
  }

  gaps
}

spec fn has_base(gaps: [Gap], change: Change, base: Int) -> Bool {
  any gap in gaps { gap.change == change and gap.span.has(base) }
}

spec fn total(gaps: [Gap], change: Change) -> Int {
  gaps.sum(gap => if gap.change == change { gap.span.length() } else { 0 })
}

pub fn bases_in(gaps: [Gap], change: Change) -> Int {
  claim result == total(gaps, change)

  gaps.sum(gap => if gap.change == change { gap.span.length() } else { 0 })
}

// Returns the feature's chains, in order. `max_join` is the most bases that a join may cross in
// each edition, and 0 turns joining off.
pub fn chains_of(carried: Carried, max_join: Position) -> List<Chain> {
  // The chains hold the feature's own pieces, once each and unchanged, so no base moves.
  claim result.flat_map(chain => chain.pieces) == carried.pieces

  // A new chain starts wherever no join crosses, and nowhere else.
  claim every at, piece in carried.pieces {
    (any chain in result { chain.pieces[0] == piece })
      == not is_bridged(carried.pieces, at, max_join)
  }

  // So a feature is one chain just if joins cross all of it.
  claim (result.size == 1)
    == every at in 1..carried.pieces.size { is_bridged(carried.pieces, at, max_join) }

  var chains = List<Chain>(), first = 0
  proof row_is_ordered(carried.pieces)
  while first < carried.pieces.size {
    invariant 0 <= first <= carried.pieces.size and not is_bridged(carried.pieces, first, max_join)
    invariant (chains.size <= 1)
      == every at in 1..first { is_bridged(carried.pieces, at, max_join) }
    invariant chains.flat_map(chain => chain.pieces) == carried.pieces[..first]
    invariant every at, piece in carried.pieces {
      (any chain in chains { chain.pieces[0] == piece })
        == (at < first and not is_bridged(carried.pieces, at, max_join))
    }

    var last = first
    while partner(carried.pieces, last, max_join) is some(next) {
      invariant first <= last < carried.pieces.size
      invariant if first < last { is_linked(carried.pieces[first..last + 1]) }
      invariant every at in first + 1..last + 1 { is_bridged(carried.pieces, at, max_join) }

      last = next
    }

    chains.push(Chain { pieces: carried.pieces[first..last + 1] })
    first = last + 1
  }

  chains
}

// What one of a feature's chains is called, as in G, G* or G[1/2].
pub fn label_of(name: Str, chains: [Chain], index: Int) -> Text {
  var label = shown(name)
  if chains[index].is_joined() { label.add("*") }
  if chains.size > 1 { label.add("[{index + 1}/{chains.size}]") }
  label
}

// Returns the index of the later piece that this one joins.
fn partner(pieces: [Piece], at: Int, max_join: Position) -> Int? {
  require 0 <= at < pieces.size
  claim every next: Int { (result == next) == joins(pieces, at, next, max_join) }

  if max_join == 0 { return none }
  :mapped(here) = pieces[at].fate else return none
  next = at + 1 + try pieces[at + 1..].find_where(piece => piece.fate is not :unaligned)
  :mapped(there) = pieces[next].fate else return none
  if here.region.sequence != there.region.sequence or here.is_flipped != there.is_flipped {
    return none
  }

  lost = pieces[next].source.start - pieces[at].source.end
  (start, end) = between(here, there)
  if lost <= max_join and 0 <= end - start <= max_join { next } else { none }
}

// The start and end of what lies between where a piece lands and where the next one does. The end
// is below the start if they overlap, or are in the wrong order.
fn between(here: Landing, there: Landing) -> (Int, Int) {
  (a, b) = (here.region.span, there.region.span)
  if here.is_flipped { (b.end, a.start) } else { (a.end, b.start) }
}

// ## Lemmas

// These three say that the gaps are right for the pieces up to the one at `last`.
spec fn adds_up(pieces: [Piece], last: Int, gaps: [Gap]) -> Bool {
  if pieces[0].fate is :mapped(a) and pieces[last].fate is :mapped(b) {
    pieces[last].source.end - pieces[0].source.start - total(gaps, :lost) + total(gaps, :gained)
      == max(a.region.span.end, b.region.span.end) - min(a.region.span.start, b.region.span.start)
  }
}

spec fn has_losses(pieces: [Piece], last: Int, gaps: [Gap]) -> Bool {
  every base: Int {
    has_base(gaps, :lost, base)
      == any k in 0..last { pieces[k].fate is :unaligned and pieces[k].source.has(base) }
  }
}

spec fn has_gains(pieces: [Piece], last: Int, gaps: [Gap]) -> Bool {
  every base: Int {
    if pieces[0].fate is :mapped(a) and pieces[last].fate is :mapped(b) {
      has_base(gaps, :gained, base)
        == (min(a.region.span.start, b.region.span.start)
            <= base
            < max(a.region.span.end, b.region.span.end)
          and not any k in 0..last + 1 {
            pieces[k].fate is :mapped(landing) and landing.region.span.has(base)
          })
    }
  }
}

proof fn row_is_ordered(pieces: [Piece]) {
  require are_in_a_row(pieces)
  claim every j in 0..pieces.size {
    every i in 0..j { pieces[i].source.end <= pieces[j].source.start }
  }

  if pieces.size > 1 { row_is_ordered(pieces[..pieces.size - 1]) }
}

proof fn row_has_no_holes(pieces: [Piece], i: Int, j: Int) {
  require are_in_a_row(pieces), 0 <= i < j < pieces.size
  claim every base in pieces[i].source.end..pieces[j].source.start {
    any k in i + 1..j { pieces[k].source.has(base) }
  }

  if i + 1 < j { row_has_no_holes(pieces, i, j - 1) }
}
