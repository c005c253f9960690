// Gathers one track of the figure from the two servers.
import tasks
import ./atlas { Atlas, Piece }
import ./block_server { BlockServer }
import ./blocks { Block, Landing }
import ./feature_server { FeatureServer }
import ./genome { Feature, Region }
import ./search

// How many calls a server is sent at once.
const max_calls = 4

// What the figure shows.
pub data View { edition: Text, region: Region }

// A track on the feature server, and the edition that it was recorded against.
pub data Source { track: Text, edition: Text }

pub Source is Shown {
  fn text(self) -> Text { "{@track}@{@edition}" }
}

pub Source is FromText {
  misfit = "must name a track and an edition, as in genes@v1"

  fn read(text: Str) -> Source? {
    (track, some(edition)) = text.cut_last('@') else return none
    if track.is_empty() or edition.is_empty() { none } else { Source { track, edition } }
  }
}

// A feature as it was recorded, and what became of each piece of it in the figure's edition.
pub data Carried { feature: Feature, pieces: List<Piece> }

// The regions of another edition that were searched, and the blocks that lead into the view.
pub data Conversion { searched: List<Region>, blocks: List<Block> }

// A track of the figure's own edition has no conversion.
pub data Track { source: Source, conversion: Conversion?, features: List<Carried> }

pub data Servers { features: FeatureServer, blocks: BlockServer }

pub fn Servers.track(self, source: Source, view: View, max_gap: Int) -> Track {
  if source.edition == view.edition {
    features = @features_in(source, [view.region]).map(feature => left_in_place(feature))
    return Track { source, conversion: none, features }
  }

  blocks = @blocks.blocks(source.edition, view.edition, :to, view.region)
  searched = search.old_regions(view.region, blocks, max_gap)
  found = @features_in(source, searched)

  // The blocks so far are only those that lead into the view. A feature may reach past them, or
  // have as good a destination somewhere else, so ask again for all that start from where it is.
  groups = tasks.map(group(found, searched), max_tasks: max_calls, ((region, features)) => {
    atlas = Atlas(region, @blocks.blocks(source.edition, view.edition, :from, region))
    features.map(feature => Carried { feature, pieces: atlas.carry(feature.region.span) })
  })

  Track {
    source,
    conversion: Conversion { searched, blocks },
    features: groups.flat_map(each => each),
  }
}

// Returns the features in order. One that overlaps two regions is sent twice, and kept once.
fn Servers.features_in(self, source: Source, regions: [Region]) -> List<Feature> {
  answers = tasks.map(regions, max_tasks: max_calls, region => {
    @features.features(source.edition, source.track, region)
  })

  Set.of(answers.flat_map(answer => answer)).into_list().sorted_by(feature => {
    (
      feature.region.sequence[..],
      feature.region.span.start,
      feature.region.span.end,
      feature.id[..],
    )
  })
}

fn left_in_place(feature: Feature) -> Carried {
  landing = Landing { region: feature.region, is_flipped: false }
  Carried { feature, pieces: [Piece { source: feature.region.span, fate: :mapped(landing) }] }
}

// Widens the searched regions until they hold their features whole, and returns each that has any.
fn group(features: [Feature], searched: [Region]) -> List<(Region, List<Feature>)> {
  regions = search.merge(searched + features.map(feature => feature.region), 0)
  var groups = Map<Region, List<Feature>>()
  for feature in features {
    start = (feature.region.sequence[..], feature.region.span.start)
    home =
      regions[regions.partition_point(region => (region.sequence[..], region.span.end) <= start)]
    groups.get_or_insert(home, []).push(feature)
  }

  groups.map((region, members) => (region, members))
}
