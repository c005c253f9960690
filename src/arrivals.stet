// Works out where an edition's mapped bases arrive in the view, whether or not a feature is on
// them. contenders.stet says how this differs from the work in stretches.stet, and why.
import ./answers { Answers }
import ./blocks { Block, Landing }
import ./carried { are_block_answers }
import ./contenders { are_contenders, are_untied, could_win, is_beaten, is_best, unbeaten }
import ./genome { Position, Region, Span }
import ./search

// A base of the figure's edition, and which way round an old base gets there.
pub data Spot { sequence: Text, base: Int, is_flipped: Bool }

spec fn sends(block: Block, base: Int, spot: Spot) -> Bool {
  block.target.sequence == spot.sequence
    and block.destination(base) == spot.base
    and block.is_flipped == spot.is_flipped
}

// Some block covers the old base, and all the best ones send it to the spot.
pub spec fn is_mapped(blocks: [Block], sequence: Str, base: Int, spot: Spot) -> Bool {
  (any block in blocks { is_best(block, blocks, sequence, base) }) and every block in blocks {
    if is_best(block, blocks, sequence, base) { sends(block, base, spot) }
  }
}

spec fn is_mapped_from(blocks: [Block], region: Region, spot: Spot) -> Bool {
  any base in region.span.start..region.span.end { is_mapped(blocks, region.sequence, base, spot) }
}

spec fn is_landed_on(landings: [Landing], spot: Spot) -> Bool {
  any landing in landings {
    landing.region.has(spot.sequence, spot.base) and landing.is_flipped == spot.is_flipped
  }
}

// The landings cover each spot of the view that some old base is mapped to, and no other.
pub spec fn are_arrivals(landings: [Landing], blocks: [Block], view: Region) -> Bool {
  every spot: Spot {
    if view.has(spot.sequence, spot.base) {
      is_landed_on(landings, spot) == any sequence: Text {
        any base: Int { is_mapped(blocks, sequence, base, spot) }
      }
    }
  }
}

// The regions hold each base that any block sends into the view.
pub spec fn hold_origins(regions: [Region], blocks: [Block], view: Region) -> Bool {
  every sequence: Text {
    every base: Int {
      if search.reaches(view, blocks, sequence, base) { search.holds(regions, sequence, base) }
    }
  }
}

// `answers` has the blocks that start from each of its regions.
pub fn all_arrivals(answers: Answers<Block>, view: Region) -> List<Landing> {
  claim every blocks: List<Block> {
    if are_block_answers(answers, blocks, :from) and hold_origins(answers.regions, blocks, view) {
      are_arrivals(result, blocks, view)
    }
  }

  var landings = List<Landing>()
  for at, region in answers.regions {
    invariant every spot: Spot {
      if view.has(spot.sequence, spot.base) {
        is_landed_on(landings, spot)
          == any i in 0..at { is_mapped_from(answers.items[i], answers.regions[i], spot) }
      }
    }

    landings.append(arrivals(region, answers.items[at], view))
  }

  landings
}

// Returns where the region's mapped bases land, by halving it until no block ends inside. Those
// that land outside the view may be left out.
fn arrivals(region: Region, blocks: [Block], view: Region) -> List<Landing> {
  claim every spot: Spot {
    if view.has(spot.sequence, spot.base) {
      is_landed_on(result, spot) == is_mapped_from(blocks, region, spot)
    }
  }

  nearby = unbeaten(region.sequence, region.span, blocks)
  spec before = nearby
  kept = could_win(nearby, region.span)
  proof judged_alike_without_the_rest(kept, before, blocks, region)

  // Only what a block does in this region counts, or the work would depend on which of the blocks
  // that agree was kept.
  if not kept.any(block => search.origin(view, block) is some(part) and part.overlaps(region)) {
    return []
  }

  ends = ends_inside(region.span, kept).sorted()
  if ends.get(ends.size / 2) is some(middle) {
    left = Region { ..region, span: Span { ..region.span, end: middle } }
    right = Region { ..region, span: Span { ..region.span, start: middle } }
    return arrivals(left, kept, view) + arrivals(right, kept, view)
  }

  // No block ends inside the region, so those that are left agree, and win all of it.
  prove every block in kept { block.source.contains(region) }
  landing = kept[0].move().apply(region.span)
  proof winner_lands(kept, landing, region)
  [landing]
}

fn ends_inside(span: Span, blocks: [Block]) -> List<Position> {
  claim every end in result { span.start < end < span.end }
  claim if result.is_empty() {
    every block in blocks {
      if block.source.span.overlaps(span) { block.source.span.contains(span) }
    }
  }

  var ends = List<Position>()
  for block in blocks {
    for end in [block.source.span.start, block.source.span.end] {
      if span.start < end < span.end { ends.push(end) }
    }
  }

  ends
}

// ## Lemmas

// Each base of the region is mapped to the same spot by both lists, or by neither.
spec fn judge_alike(these: [Block], those: [Block], region: Region) -> Bool {
  every base in region.span.start..region.span.end {
    every spot: Spot {
      is_mapped(these, region.sequence, base, spot) == is_mapped(those, region.sequence, base, spot)
    }
  }
}

proof fn judged_alike_without_the_rest(
  kept: [Block],
  nearby: [Block],
  blocks: [Block],
  region: Region,
) {
  require are_contenders(nearby, blocks, region.sequence, region.span)
  require every block in nearby { not is_beaten(block, nearby, region.sequence, region.span) }
  require every block in nearby { block.source.sequence == region.sequence }
  require are_untied(kept, nearby, region.span)
  claim judge_alike(kept, blocks, region)

  contenders_judge_alike(nearby, blocks, region)
  prove every base in region.span.start..region.span.end {
    every spot: Spot {
      is_mapped(kept, region.sequence, base, spot) == is_mapped(nearby, region.sequence, base, spot)
    }
  } by {
    a_tie_maps_nothing(kept, nearby, region, base, spot)
  }
}

proof fn contenders_judge_alike(nearby: [Block], blocks: [Block], region: Region) {
  require are_contenders(nearby, blocks, region.sequence, region.span)
  claim judge_alike(nearby, blocks, region)
}

proof fn a_tie_maps_nothing(kept: [Block], nearby: [Block], region: Region, base: Int, spot: Spot) {
  require every block in nearby { not is_beaten(block, nearby, region.sequence, region.span) }
  require every block in nearby { block.source.sequence == region.sequence }
  require are_untied(kept, nearby, region.span), region.span.has(base)
  claim is_mapped(kept, region.sequence, base, spot)
    == is_mapped(nearby, region.sequence, base, spot)
}

proof fn winner_lands(blocks: [Block], landing: Landing, region: Region) {
  require blocks.size > 0
  require every block in blocks {
    block.source.contains(region)
      and block.move() == blocks[0].move()
      and block.score == blocks[0].score
  }

  require landing.region.sequence == blocks[0].target.sequence,
    landing.is_flipped == blocks[0].is_flipped
  require landing.region.span.length() == region.span.length()
  require every base: Int {
    landing.position(base - region.span.start) == blocks[0].destination(base)
  }

  claim every spot: Spot {
    is_landed_on([landing], spot) == is_mapped_from(blocks, region, spot)
  }

  prove every spot: Spot {
    if is_landed_on([landing], spot) {
      is_mapped(
        blocks,
        region.sequence,
        region.span.start
          + if landing.is_flipped {
            landing.region.span.end - 1 - spot.base
          } else {
            spot.base - landing.region.span.start
          },
        spot,
      )
    }
  }
}
