// Carries a track's features into the figure's edition, a group of neighbors at a time.
import ./answers { Answers }
import ./atlas { Atlas, Piece, are_in_a_row, distant_blocks_do_not_matter, is_faithful_throughout }
import ./block_server { Side, is_block_answer }
import ./blocks { Block, Landing }
import ./genome { Feature, Region }
import ./search

// A feature as it was recorded, and what became of each piece of it in the figure's edition.
pub type Carried { pub readonly feature: Feature, pub readonly pieces: List<Piece> }
  // Each base of the feature is in one piece, and there are no other bases.
  claim @pieces.sum(piece => piece.source.length()) == @feature.region.span.length()
  claim every base in @feature.region.span.start..@feature.region.span.end {
    @pieces.count(piece => piece.source.has(base)) == 1
  }

  claim are_in_a_row(@pieces)

  // No piece grows or shrinks as it lands.
  claim every piece in @pieces {
    if piece.fate is :mapped(landing) { landing.region.span.length() == piece.source.length() }
  }

// Each piece went where the best of these blocks say, or is tied or unaligned if they say so.
pub spec fn Carried.follows(self, blocks: [Block]) -> Bool {
  every piece in @pieces {
    is_faithful_throughout(piece, blocks, @feature.region.sequence)
  }
}

pub spec fn Carried.is_in_place(self) -> Bool {
  @pieces is [piece]
    and piece.fate is :mapped(landing)
    and landing.region == @feature.region
    and not landing.is_flipped
}

pub fn Carried.through(atlas: Atlas, take feature: Feature) -> Carried {
  proved require atlas.region.contains(feature.region), atlas.can_carry(feature.region.span)
  claim result.feature == feature

  // If the atlas has all the blocks that start from its region, no others would change a piece.
  claim every blocks: List<Block> {
    if is_block_answer(atlas.blocks, blocks, :from, atlas.region) { result.follows(blocks) }
  }

  pieces = atlas.carry(feature.region.span)
  prove every blocks: List<Block> {
    if is_block_answer(atlas.blocks, blocks, :from, atlas.region) {
      every piece in pieces { is_faithful_throughout(piece, blocks, atlas.region.sequence) }
    }
  } by {
    distant_blocks_do_not_matter(pieces, blocks, atlas.blocks, atlas.region)
  }

  Carried { feature, pieces }
}

pub fn Carried.in_place(feature: Feature) -> Carried {
  landing = Landing { region: feature.region, is_flipped: false }
  Carried { feature, pieces: [Piece { source: feature.region.span, fate: :mapped(landing) }] }
}

// Features that are near each other, and a region that holds them all.
pub data Group { region: Region, features: List<Feature> }

// Widens the regions until they hold their features whole. A group may have none.
pub fn group(features: [Feature], around: [Region]) -> List<Group> {
  // Each feature is in a group whose region holds all of it, and no other feature is in any.
  claim every feature in features {
    any each in result { each.features.has(feature) }
  }

  claim every each in result {
    every feature in each.features {
      features.has(feature) and each.region.contains(feature.region)
    }
  }

  claim every region in around {
    any each in result { each.region.contains(region) }
  }

  // No feature is in two groups, or twice in one.
  claim search.are_apart(result.map(each => each.region), 0)
  claim if features.all_distinct(feature => feature) {
    every each in result { each.features.all_distinct(feature => feature) }
  }

  regions = search.merge(around + features.map(feature => feature.region), 0)
  var groups = regions.map(region => Group { region, features: [] })
  for at, feature in features {
    invariant every each in groups {
      every member in each.features {
        features[..at].has(member) and each.region.contains(member.region)
      }
    }

    (home, _) = search.overlapping(regions, feature.region)
    groups[home].features.push(feature)
  }

  groups
}

// `answers` has the blocks that start from each group's region.
pub fn carry_all(groups: [Group], answers: Answers<Block>) -> List<Carried> {
  proved require answers.regions == groups.map(each => each.region)
  proved require every each in groups {
    each.features.all_distinct(feature => feature)
      and every feature in each.features { each.region.contains(feature.region) }
  }

  claim carries_once(result, groups)
  claim every blocks: List<Block> {
    if are_block_answers(answers, blocks, :from) {
      every carried in result { carried.follows(blocks) }
    }
  }

  var all = List<Carried>()
  for at, Group { region, features } in groups {
    invariant carries_once(all, groups[..at])

    atlas = Atlas(region, answers.items[at], features.map(feature => feature.region))
    more = features.map(feature => Carried.through(atlas, feature))
    prove every i in 0..at { not groups[i].region.overlaps(region) }
    prove every carried in all { not features.has(carried.feature) }
    all.append(more)
  }

  all
}

pub spec fn are_block_answers(answers: Answers<Block>, blocks: [Block], side: Side) -> Bool {
  every at, region in answers.regions { is_block_answer(answers.items[at], blocks, side, region) }
}

// Each feature of the groups is there once, and no other is.
pub spec fn carries_once(all: [Carried], groups: [Group]) -> Bool {
  all.all_distinct(carried => carried.feature)
    and (every carried in all {
      any each in groups { each.features.has(carried.feature) }
    })
    and every each in groups {
      every feature in each.features {
        any carried in all { carried.feature == feature }
      }
    }
}
