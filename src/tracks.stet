// Gathers one track of the figure from the two servers.
import ./answers { Answers, Omission, ask_about }
import ./atlas { Atlas, Piece }
import ./block_server { BlockServer, Side }
import ./blocks { Block, Landing }
import ./feature_server { FeatureServer }
import ./genome { Feature, Position, Region }
import ./search
import ./service { ServiceError }

// What the figure shows.
pub data View { edition: Text, region: Region }

// A track on the feature server, and the edition that it was recorded against.
pub data Source { track: Text, edition: Text }

pub Source is Shown {
  fn text(self) -> Text { "{@track}@{@edition}" }
}

pub Source is FromText {
  misfit = "must name a track and an edition, as in genes@v1"

  fn read(text: Str) -> Source? {
    (track, some(edition)) = text.cut_last('@') else return none
    if track.is_empty() or edition.is_empty() { none } else { Source { track, edition } }
  }
}

// A feature as it was recorded, and what became of each piece of it in the figure's edition.
pub type Carried { pub readonly feature: Feature, pub readonly pieces: List<Piece> }
  // Each base of the feature is in one piece, and there are no other bases.
  claim @pieces.sum(piece => piece.source.length()) == @feature.region.span.length()
  claim every base in @feature.region.span.start..@feature.region.span.end {
    @pieces.count(piece => piece.source.has(base)) == 1
  }

  // No piece grows or shrinks as it lands.
  claim every piece in @pieces {
    if piece.fate is :mapped(landing) { landing.region.span.length() == piece.source.length() }
  }

pub fn Carried.through(atlas: Atlas, take feature: Feature) -> Carried {
  proved require atlas.region.contains(feature.region)

  Carried { pieces: atlas.carry(feature.region.span), feature }
}

// The regions of another edition that were searched, the blocks that lead into the view, and those
// that start from where the features are.
pub data Conversion {
  searched: List<Region>,
  into_view: Answers<Block>,
  from_features: Answers<Block>,
}

spec fn Conversion.was_sent(self, block: Block) -> Bool {
  (any answer in @into_view.items { answer.has(block) })
    or any answer in @from_features.items { answer.has(block) }
}

// Each block that the other was sent is in all of these answers that it belongs in.
spec fn Conversion.agrees_with(self, other: Conversion) -> Bool {
  every block: Block {
    if other.was_sent(block) {
      @into_view.has_everywhere(block, block.target)
        and @from_features.has_everywhere(block, block.source)
    }
  }
}

// A track of the figure's own edition has no conversion.
pub data Track { source: Source, conversion: Conversion?, features: List<Carried> }

pub data Servers { features: FeatureServer, blocks: BlockServer }

pub fn Servers.track(self, source: Source, view: View, max_gap: Position) -> Track {
  if source.edition == view.edition {
    features = @features_in(source, [view.region]).map(feature => left_in_place(feature))
    return Track { source, conversion: none, features }
  }

  into_view = @blocks_in(source, view, :to, [view.region])
  searched = search.old_regions(view.region, into_view.items[0], max_gap)
  groups = group(@features_in(source, searched), searched)

  // The blocks so far are only those that lead into the view. A feature may reach past them, or
  // have as good a destination somewhere else, so ask again for all that start from where it is.
  from_features = @blocks_in(source, view, :from, groups.map(each => each.region))
  conversion = Conversion { searched, into_view, from_features }
  conversion.check_against(conversion)

  var carried = List<Carried>()
  for at, Group { region, features } in groups {
    atlas = Atlas(region, conversion.from_features.items[at])
    for feature in features { carried.push(Carried.through(atlas, feature)) }
  }

  Track { source, conversion, features: carried }
}

// Tracks of one edition share their blocks, so fails if one was sent a block that the other missed.
pub fn Track.check_against(self, other: Track) {
  claim fails
    == (@source.edition == other.source.edition
      and @conversion is some(ours)
      and other.conversion is some(theirs)
      and not (ours.agrees_with(theirs) and theirs.agrees_with(ours)))

  if @source.edition != other.source.edition { return }
  if @conversion is some(ours) and other.conversion is some(theirs) {
    ours.check_against(theirs)
    theirs.check_against(ours)
  }
}

// Fails if one of these answers lacks a block that's in one of the other's, and belongs in both.
fn Conversion.check_against(self, other: Conversion) {
  claim succeeds == @agrees_with(other)

  omission = @into_view.find_omission(other.into_view.items, block => block.target)
    else @into_view.find_omission(other.from_features.items, block => block.target)
    else @from_features.find_omission(other.into_view.items, block => block.source)
    else @from_features.find_omission(other.from_features.items, block => block.source)
  if omission is some(Omission { item, region }) {
    fail ServiceError(
      "the block server sent the block from {item.source} to {item.target}, but not for {region}"
    )
  }
}

fn Servers.blocks_in(
  self,
  source: Source,
  view: View,
  side: Side,
  take regions: List<Region>,
) -> Answers<Block> {
  proved require search.are_apart(regions, 0)

  ask_about(regions, region => @blocks.blocks(source.edition, view.edition, side, region))
}

// Returns the features in order. One that overlaps two regions is sent twice, and kept once.
fn Servers.features_in(self, source: Source, take regions: List<Region>) -> List<Feature> {
  proved require search.are_apart(regions, 0)

  answers = ask_about(regions, region => @features.features(source.edition, source.track, region))
  if answers.find_omission(answers.items, feature => feature.region) is some(omission) {
    fail ServiceError(
      "the feature server sent the feature {omission.item.id}, but not for {omission.region}"
    )
  }

  Set.of(answers.items.flat_map(answer => answer)).into_list().sorted_by(feature => {
    (
      feature.region.sequence[..],
      feature.region.span.start,
      feature.region.span.end,
      feature.id[..],
    )
  })
}

fn left_in_place(feature: Feature) -> Carried {
  landing = Landing { region: feature.region, is_flipped: false }
  Carried { feature, pieces: [Piece { source: feature.region.span, fate: :mapped(landing) }] }
}

// Features that are near each other, and a region that holds them all.
data Group { region: Region, features: List<Feature> }

// Widens the searched regions until they hold their features whole, and returns each that has any.
fn group(features: [Feature], searched: [Region]) -> List<Group> {
  // Each feature is in a group whose region holds all of it, and no other feature is in any.
  claim every feature in features {
    any each in result { each.features.has(feature) }
  }

  claim every each in result {
    every feature in each.features {
      features.has(feature) and each.region.contains(feature.region)
    }
  }

  // No feature is in two groups, or twice in one.
  claim search.are_apart(result.map(each => each.region), 0)
  claim if features.all_distinct(feature => feature) {
    every each in result { each.features.all_distinct(feature => feature) }
  }

  regions = search.merge(searched + features.map(feature => feature.region), 0)
  var groups = regions.map(region => Group { region, features: [] })
  for at, feature in features {
    invariant groups.size == regions.size and every i, each in groups { each.region == regions[i] }
    invariant every done in features[..at] {
      any each in groups { each.features.has(done) }
    }

    invariant every each in groups {
      every member in each.features {
        features[..at].has(member) and each.region.contains(member.region)
      }
    }

    invariant if features.all_distinct(one => one) {
      every each in groups { each.features.all_distinct(one => one) }
    }

    (home, _) = search.overlapping(regions, feature.region)
    groups[home].features.push(feature)
  }

  groups.retain(each => not each.features.is_empty())
  groups
}
