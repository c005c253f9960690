// Works out which regions of another edition to ask the servers about.
import ./blocks { Block }
import ./genome { Position, Region, Span }

// Returns the regions that the view's bases came from. A gap of up to `max_gap` bases between two
// of them is included, so that a gene that was dropped from between its neighbors gets reported.
pub fn old_regions(view: Region, blocks: [Block], max_gap: Position) -> List<Region> {
  // Every base that any block sends into the view is asked for.
  claim every block in blocks {
    every base in block.source.span.start..block.source.span.end {
      if lands_in(view, block, base) {
        any region in result { region.has(block.source.sequence, base) }
      }
    }
  }

  // So is each gap of up to `max_gap` bases between two such bases, and nothing else is.
  claim every sequence: Text {
    every base: Int {
      holds(result, sequence, base) == is_wanted(view, blocks, max_gap, sequence, base)
    }
  }

  claim are_apart(result, max_gap)

  origins = blocks.filter_map(block => origin(view, block))
  merged = merge(origins, max_gap)
  prove every sequence: Text {
    every base: Int {
      holds(merged, sequence, base) == is_wanted(view, blocks, max_gap, sequence, base)
    }
  } by {
    merged_is_wanted(view, blocks, origins, merged, max_gap, sequence)
  }

  merged
}

// The base reaches the view, or has one on each side that does, with at most `max_gap` between
// them.
pub spec fn is_wanted(
  view: Region,
  blocks: [Block],
  max_gap: Int,
  sequence: Str,
  base: Int,
) -> Bool {
  any low: Int {
    any high: Int {
      low <= base <= high
        and high - low - 1 <= max_gap
        and reaches(view, blocks, sequence, low)
        and reaches(view, blocks, sequence, high)
    }
  }
}

// Some block sends the base into the view.
pub spec fn reaches(view: Region, blocks: [Block], sequence: Str, base: Int) -> Bool {
  any block in blocks {
    block.source.sequence == sequence and lands_in(view, block, base)
  }
}

pub spec fn holds(regions: [Region], sequence: Str, base: Int) -> Bool {
  any region in regions { region.has(sequence, base) }
}

// The regions are in order, with more than `gap` bases between any two of one sequence.
pub spec fn are_apart(regions: [Region], gap: Int) -> Bool {
  every j in 0..regions.size {
    every i in 0..j {
      regions[i].sequence < regions[j].sequence
        or (regions[i].sequence == regions[j].sequence
          and regions[j].span.start - regions[i].span.end > gap)
    }
  }
}

spec fn lands_in(view: Region, block: Block, base: Int) -> Bool {
  block.source.span.has(base) and view.has(block.target.sequence, block.destination(base))
}

// Returns the part of the block's source that lands in the view.
pub fn origin(view: Region, block: Block) -> Region? {
  claim every base: Int {
    lands_in(view, block, base) == (result is some(part) and part.has(block.source.sequence, base))
  }

  landed = try block.target.intersection(view)
  block.inverse().move().apply(landed).region
}

// `merged` holds the regions and the short gaps between them, and nothing else.
pub spec fn is_merger(merged: [Region], regions: [Region], max_gap: Int) -> Bool {
  are_apart(merged, max_gap)
    and (every region in regions {
      any whole in merged { whole.contains(region) }
    })
    and every whole in merged {
      every base in whole.span.start..whole.span.end {
        is_in_or_between(regions, max_gap, whole.sequence, base)
      }
    }
}

// The base is in one of the regions, or in a gap of up to `max_gap` bases between two of them.
spec fn is_in_or_between(regions: [Region], max_gap: Int, sequence: Str, base: Int) -> Bool {
  any left in regions {
    any right in regions { pair_spans(left, right, max_gap, sequence, base) }
  }
}

// The base is between the start of one region and the end of another that's near enough.
spec fn pair_spans(left: Region, right: Region, max_gap: Int, sequence: Str, base: Int) -> Bool {
  left.sequence == sequence
    and right.sequence == sequence
    and left.span.start <= base < right.span.end
    and right.span.start - left.span.end <= max_gap
}

// Merges the regions that are at most `max_gap` bases apart, and returns them in order.
pub fn merge(regions: [Region], max_gap: Position) -> List<Region> {
  claim is_merger(result, regions, max_gap)

  var merged = List<Region>()
  in_order = regions.sorted_by(region => (region.sequence[..], region.span.start))
  for at, region in in_order {
    invariant every done in in_order[..at] {
      any whole in merged { whole.contains(done) }
    }

    invariant are_apart(merged, max_gap)
    invariant every whole in merged {
      every base in whole.span.start..whole.span.end {
        is_in_or_between(regions, max_gap, whole.sequence, base)
      }
    }

    invariant if merged.last() is some(last) {
      (any done in regions {
        done.sequence == last.sequence and done.span.end == last.span.end
      })
        and every next in in_order[at..] {
          last.sequence < next.sequence
            or (last.sequence == next.sequence and last.span.start <= next.span.start)
        }
    }

    if merged.last() is some(last) and is_near(last, region, max_gap) {
      merged[merged.size - 1] = Region { ..region, span: hull(last.span, region.span) }
    } else {
      merged.push(region)
    }
  }

  merged
}

fn is_near(earlier: Region, later: Region, max_gap: Int) -> Bool {
  earlier.sequence == later.sequence and later.span.start - earlier.span.end <= max_gap
}

fn hull(a: Span, b: Span) -> Span {
  Span { start: min(a.start, b.start), end: max(a.end, b.end) }
}

// Returns the range of indexes of the regions that overlap `place`. They must be in order and
// apart.
pub fn overlapping(regions: [Region], place: Region) -> (Int, Int) {
  claim 0 <= result.0 and result.1 <= regions.size
  claim if are_apart(regions, 0) {
    every at, region in regions { (result.0 <= at < result.1) == region.overlaps(place) }
  }

  (
    regions.partition_point(region => is_before(region, place)),
    regions.partition_point(region => not is_before(place, region)),
  )
}

// Whether any of the regions overlaps `place`. They must be in order and apart.
pub fn any_overlaps(regions: [Region], place: Region) -> Bool {
  claim if are_apart(regions, 0) {
    result == any region in regions { region.overlaps(place) }
  }

  (first, end) = overlapping(regions, place)
  first < end
}

fn is_before(a: Region, b: Region) -> Bool {
  a.sequence < b.sequence or (a.sequence == b.sequence and a.span.end <= b.span.start)
}

// ## Lemmas

proof fn merged_is_wanted(
  view: Region,
  blocks: [Block],
  origins: [Region],
  merged: [Region],
  max_gap: Position,
  sequence: Str,
) {
  require every base: Int {
    holds(origins, sequence, base) == reaches(view, blocks, sequence, base)
  }

  require is_merger(merged, origins, max_gap)
  claim every base: Int {
    holds(merged, sequence, base) == is_wanted(view, blocks, max_gap, sequence, base)
  }

  prove every base: Int {
    if holds(merged, sequence, base) { is_wanted(view, blocks, max_gap, sequence, base) }
  } by {
    prove every left in origins {
      every right in origins {
        if pair_spans(left, right, max_gap, sequence, base) {
          if left.span.end <= base < right.span.start {
            reaches(view, blocks, sequence, left.span.end - 1)
              and reaches(view, blocks, sequence, right.span.start)
          } else {
            reaches(view, blocks, sequence, base)
          }
        }
      }
    }
  }

  // Conversely, two bases this close can't be in different merged regions, which are further apart.
  prove every low: Int {
    every high: Int {
      if holds(origins, sequence, low)
          and holds(origins, sequence, high)
          and high - low - 1 <= max_gap {
        every base in low..=high { holds(merged, sequence, base) }
      }
    }
  }
}
