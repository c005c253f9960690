// Works out which regions of another edition to ask the servers about.
import ./blocks { Block }
import ./genome { Region, Span }

// Returns the regions that the view's bases came from. A gap of up to `max_gap` bases between two
// of them is included, so that a gene that was dropped from between its neighbors gets reported.
pub fn old_regions(view: Region, blocks: [Block], max_gap: Int) -> List<Region> {
  // Every base that any block sends into the view is asked for.
  claim every block in blocks {
    every base in block.source.span.start..block.source.span.end {
      if lands_in(view, block, base) {
        any region in result { region.has(block.source.sequence, base) }
      }
    }
  }

  merge(blocks.filter_map(block => origin(view, block)), max_gap)
}

spec fn lands_in(view: Region, block: Block, base: Int) -> Bool {
  block.source.span.has(base) and view.has(block.target.sequence, block.destination(base))
}

// Returns the part of the block's source that lands in the view.
fn origin(view: Region, block: Block) -> Region? {
  claim every base: Int {
    lands_in(view, block, base) == (result is some(part) and part.has(block.source.sequence, base))
  }

  block.inverse().move().apply(try block.target.intersection(view)).region
}

// Joins the regions that are at most `max_gap` bases apart, and returns them in order.
pub fn merge(regions: [Region], max_gap: Int) -> List<Region> {
  claim every region in regions {
    any whole in result { whole.contains(region) }
  }

  var merged = List<Region>()
  in_order = regions.sorted_by(region => (region.sequence[..], region.span.start))
  for at, region in in_order {
    invariant every done in in_order[..at] {
      any whole in merged { whole.contains(done) }
    }

    if merged.last() is some(last) and is_near(last, region, max_gap) {
      merged[merged.size - 1] = Region { ..region, span: hull(last.span, region.span) }
    } else {
      merged.push(region)
    }
  }

  merged
}

fn is_near(earlier: Region, later: Region, max_gap: Int) -> Bool {
  earlier.sequence == later.sequence and later.span.start - earlier.span.end <= max_gap
}

fn hull(a: Span, b: Span) -> Span {
  Span { start: min(a.start, b.start), end: max(a.end, b.end) }
}

// Returns the range of indexes of the regions that overlap `place`. They must be in order and
// apart.
pub fn overlapping(regions: [Region], place: Region) -> (Int, Int) {
  (
    regions.partition_point(region => is_before(region, place)),
    regions.partition_point(region => not is_before(place, region)),
  )
}

fn is_before(a: Region, b: Region) -> Bool {
  a.sequence < b.sequence or (a.sequence == b.sequence and a.span.end <= b.span.start)
}
