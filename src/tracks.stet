// Gathers one track of the figure from the two servers.
import ./answers { Answers, ask_about }
import ./arrivals { all_arrivals, are_arrivals, hold_origins }
import ./block_server {
  BlockServer, Side, block_server_has, is_block_answer, was_always_sent, was_ever_sent,
}
import ./blocks { Block }
import ./carried { Carried, are_block_answers, carry_all, group }
import ./conversion { Conversion }
import ./feature_server { FeatureServer, feature_server_has, is_feature_answer }
import ./genome { Feature, Position, Region, shown }
import ./search
import ./service { ServiceError }

// What the figure shows.
pub data View { edition: Text, region: Region }

// A track on the feature server, and the edition that it was recorded against.
pub data Source { track: Text, edition: Text }

pub Source is Shown {
  fn text(self) -> Text { shown("{@track}@{@edition}") }
}

pub Source is FromText {
  misfit = "must name a track and an edition, as in genes@v1"

  fn read(text: Str) -> Source? {
    (track, some(edition)) = text.cut_last('@') else return none
    if track.is_empty() or edition.is_empty() { none } else { Source { track, edition } }
  }
}

// A track of the figure's own edition has no conversion.
pub data Track { source: Source, conversion: Conversion?, features: List<Carried> }

pub data Servers { features: FeatureServer, blocks: BlockServer }

// Some base of the feature lands in the view, or is in a short gap between two that do.
spec fn belongs(feature: Feature, view: Region, blocks: [Block], max_gap: Int) -> Bool {
  any base in feature.region.span.start..feature.region.span.end {
    search.is_wanted(view, blocks, max_gap, feature.region.sequence, base)
  }
}

spec fn Track.has(self, feature: Feature) -> Bool {
  any carried in @features { carried.feature == feature }
}

pub fn Servers.track(self, source: Source, view: View, max_gap: Position) -> Track {
  claim if succeeds { result.source == source }

  // The servers are only asked about this track and these editions.
  claim before FeatureServer.features(_, edition, track, _) {
    edition == source.edition and track == source.track
  }

  claim before BlockServer.blocks(_, from, to, _, _) {
    from == source.edition and to == view.edition
  }

  // A feature is judged by all the blocks that the server has, wherever they lead.
  claim every blocks: List<Block> {
    if succeeds and source.edition != view.edition and block_server_has(blocks) {
      every carried in result.features { carried.follows(blocks) }
    }
  }

  // So is every base that arrives in the view, whether or not a feature is on it.
  claim every blocks: List<Block> {
    if succeeds and source.edition != view.edition and block_server_has(blocks) {
      result.conversion is some(conversion)
        and are_arrivals(conversion.landings, blocks, view.region)
    }
  }

  // The track has every feature on the server that belongs in the figure, and no other.
  claim every blocks: List<Block> {
    every features: List<Feature> {
      if succeeds
          and source.edition != view.edition
          and block_server_has(blocks)
          and feature_server_has(features) {
        every feature: Feature {
          result.has(feature)
            == (features.has(feature) and belongs(feature, view.region, blocks, max_gap))
        }
      }
    }
  }

  // In the figure's own edition, those are the ones that overlap it, and they stay where they are.
  claim every features: List<Feature> {
    if succeeds and source.edition == view.edition and feature_server_has(features) {
      every feature: Feature {
        result.has(feature) == (features.has(feature) and feature.region.overlaps(view.region))
      }
    }
  }

  claim if succeeds and source.edition == view.edition {
    every carried in result.features { carried.is_in_place() }
  }

  // No feature is counted twice.
  claim if succeeds { result.features.all_distinct(carried => carried.feature) }

  // There's no track after a call has failed, or if a block was only sent some of the time.
  claim if succeeds {
    FeatureServer.features never failed and BlockServer.blocks never failed
  }

  claim if succeeds {
    every block: Block {
      if was_ever_sent(block) { was_always_sent(block) }
    }
  }

  // Servers that answer every question truthfully are never refused.
  claim every blocks: List<Block> {
    every features: List<Feature> {
      if fails and block_server_has(blocks) and feature_server_has(features) {
        FeatureServer.features failed _ or BlockServer.blocks failed _
      }
    }
  }

  if source.edition == view.edition {
    features = @features_in(source, [view.region]).map(feature => Carried.in_place(feature))
    return Track { source, conversion: none, features }
  }

  into_view = @blocks_in(source, view, :to, [view.region])
  searched = search.old_regions(view.region, into_view.items[0], max_gap)
  found = @features_in(source, searched)

  // The blocks so far are only those that lead into the view. A feature may reach past them, and a
  // base may have as good a destination elsewhere, so ask again for all that start from there. Near
  // regions share a question even if `max_gap` is small, or each could be sent a repeat's copies.
  groups = group(found, search.merge(searched, view.region.span.length()))
  from_old = @blocks_in(source, view, :from, groups.map(each => each.region))
  proof search_misses_nothing(view.region, into_view.items[0], max_gap, searched, from_old.regions)

  landings = all_arrivals(from_old, view.region)
  conversion = Conversion { searched, into_view, from_old, landings }
  conversion.check_against(conversion.into_view.items)
  conversion.check_against(conversion.from_old.items)

  features = carry_all(groups, conversion.from_old)
  Track { source, conversion, features }
}

fn Servers.blocks_in(
  self,
  source: Source,
  view: View,
  side: Side,
  take regions: List<Region>,
) -> Answers<Block> {
  proved require search.are_apart(regions, 0)
  claim fails == (BlockServer.blocks failed _)
  claim if succeeds { result.regions == regions }
  claim every blocks: List<Block> {
    if succeeds and block_server_has(blocks) { are_block_answers(result, blocks, side) }
  }

  claim if succeeds {
    every BlockServer.blocks(_, _, _, asked, region) returned answer {
      asked == side and any at in 0..result.regions.size {
        result.regions[at] == region and result.items[at] == answer
      }
    }
  }

  ask_about(regions, region => @blocks.blocks(source.edition, view.edition, side, region))
}

// Returns the features in order. One that overlaps two regions is sent twice, and kept once.
fn Servers.features_in(self, source: Source, take regions: List<Region>) -> List<Feature> {
  proved require search.are_apart(regions, 0)
  claim if succeeds { FeatureServer.features never failed }
  claim if succeeds { result.all_distinct(feature => feature) }
  claim every features: List<Feature> {
    if succeeds and feature_server_has(features) {
      every feature: Feature {
        result.has(feature)
          == (features.has(feature) and any region in regions { feature.region.overlaps(region) })
      }
    }
  }

  claim every features: List<Feature> {
    if fails and feature_server_has(features) { FeatureServer.features failed _ }
  }

  answers = ask_about(regions, region => @features.features(source.edition, source.track, region))
  prove every features: List<Feature> {
    if feature_server_has(features) {
      every at, region in answers.regions { is_feature_answer(answers.items[at], features, region) }
    }
  }

  if answers.find_omission(answers.items, feature => feature.region) is some(omission) {
    fail ServiceError(
      "the feature server sent the feature {shown(omission.item.id)}, but not for {omission.region}"
    )
  }

  in_order(answers.items)
}

fn in_order(answers: [List<Feature>]) -> List<Feature> {
  claim result.all_distinct(feature => feature)
  claim every feature: Feature {
    result.has(feature) == any answer in answers { answer.has(feature) }
  }

  Set.of(answers.flat_map(answer => answer)).into_list().sorted_by(feature => {
    (
      feature.region.sequence[..],
      feature.region.span.start,
      feature.region.span.end,
      feature.id[..],
    )
  })
}

// ## Lemmas

// `answer` has the blocks into the view, and `asked` has the regions that blocks were then asked
// for.
proof fn search_misses_nothing(
  view: Region,
  answer: [Block],
  max_gap: Position,
  searched: [Region],
  asked: [Region],
) {
  require is_search_for(searched, view, answer, max_gap)
  require every region in searched {
    any whole in asked { whole.contains(region) }
  }

  claim every blocks: List<Block> {
    if is_block_answer(answer, blocks, :to, view) { hold_origins(asked, blocks, view) }
  }

  claim every blocks: List<Block> {
    if is_block_answer(answer, blocks, :to, view) {
      every feature: Feature {
        belongs(feature, view, blocks, max_gap)
          == any region in searched { feature.region.overlaps(region) }
      }
    }
  } by {
    search_finds_what_belongs(view, blocks, answer, max_gap, searched)
  }
}

// The regions hold just the bases that are wanted, going by these blocks.
spec fn is_search_for(regions: [Region], view: Region, blocks: [Block], max_gap: Int) -> Bool {
  every sequence: Text {
    every base: Int {
      search.holds(regions, sequence, base)
        == search.is_wanted(view, blocks, max_gap, sequence, base)
    }
  }
}

proof fn search_finds_what_belongs(
  view: Region,
  blocks: [Block],
  answer: [Block],
  max_gap: Position,
  searched: [Region],
) {
  require is_block_answer(answer, blocks, :to, view)
  require is_search_for(searched, view, answer, max_gap)
  claim every feature: Feature {
    belongs(feature, view, blocks, max_gap)
      == any region in searched { feature.region.overlaps(region) }
  }

  prove every sequence: Text {
    every base: Int {
      search.reaches(view, blocks, sequence, base) == search.reaches(view, answer, sequence, base)
    }
  }

  prove every sequence: Text {
    every base: Int {
      search.holds(searched, sequence, base)
        == search.is_wanted(view, blocks, max_gap, sequence, base)
    }
  }

  prove every feature: Feature {
    every region in searched {
      if feature.region.overlaps(region) {
        search.is_wanted(
          view,
          blocks,
          max_gap,
          feature.region.sequence,
          max(feature.region.span.start, region.span.start),
        )
      }
    }
  }
}
