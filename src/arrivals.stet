// Works out where an edition's mapped bases arrive in the view, whether or not a feature is on
// them. An atlas would keep every destination of a tie, but here it's enough to know of two.
import ./answers { Answers }
import ./blocks { Block, Landing }
import ./genome { Position, Region, Span }
import ./stretches { contenders }

// `answers` has the blocks that start from each of its regions.
pub fn all_arrivals(answers: Answers<Block>, view: Region) -> List<Landing> {
  var landings = List<Landing>()
  for at, region in answers.regions { landings.append(arrivals(region, answers.items[at], view)) }
  landings
}

// Returns where the region's mapped bases land. Those that land outside the view may be left out.
fn arrivals(region: Region, blocks: [Block], view: Region) -> List<Landing> {
  nearby = thin_out(region.span, contenders(region.sequence, region.span, blocks))
  if not nearby.any(block => block.target.overlaps(view)) { return [] }

  // Cutting at the middle one of the blocks' ends leaves half of them on each side.
  ends = ends_inside(region.span, nearby).sorted()
  if ends.get(ends.size / 2) is some(middle) {
    left = Region { ..region, span: Span { ..region.span, end: middle } }
    right = Region { ..region, span: Span { ..region.span, start: middle } }
    return arrivals(left, nearby, view) + arrivals(right, nearby, view)
  }

  [winner] = nearby else return []
  [winner.move().apply(region.span)]
}

// Of the contenders that cover the whole span, which all have one score, keeps the first and one
// that disagrees with it. Otherwise a repeat's many tied copies would be carried into every half.
fn thin_out(span: Span, take nearby: List<Block>) -> List<Block> {
  first = nearby.first_where(block => block.source.span.contains(span)) else return nearby
  rival = nearby.first_where(block => {
    block.source.span.contains(span) and block.move() != first.move()
  })

  var kept = nearby.filter(block => not block.source.span.contains(span))
  kept.push(first)
  if rival is some(block) { kept.push(block) }
  kept
}

fn ends_inside(span: Span, blocks: [Block]) -> List<Position> {
  ends = blocks.map(block => block.source.span.start) + blocks.map(block => block.source.span.end)
  ends.filter(end => span.start < end < span.end)
}
