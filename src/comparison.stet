// Compares the blocks that were sent for different tracks. Tracks of one edition share their
// blocks, so a block that one was sent can show that another's answer is incomplete.
import ./blocks { Block }
import ./conversion { Conversion }
import ./genome { Region }
import ./search
import ./service { ServiceError }
import ./tracks { Source, Track }

// One of this track's answers lacks a block that was sent for another track.
pub data Contradiction { source: Source, error: ServiceError }

// Fails with a track that lacks a block, if there's one.
pub fn compare(tracks: [Track]) {
  claim succeeds == every track in tracks { lacks_nothing(track, tracks) }

  for edition in Set.of(tracks.map(track => track.source.edition)) {
    compare_edition(tracks, edition)
  }
}

// Each block that was sent for a track of its edition is in all of its answers that it belongs in.
spec fn lacks_nothing(track: Track, tracks: [Track]) -> Bool {
  every block: Block {
    if track.conversion is some(conversion) and was_sent_for(tracks, track.source.edition, block) {
      conversion.has_everywhere(block)
    }
  }
}

spec fn was_sent_for(tracks: [Track], edition: Str, block: Block) -> Bool {
  any track in tracks {
    track.source.edition == edition
      and track.conversion is some(conversion)
      and conversion.was_sent(block)
  }
}

// A track that has a conversion. From here on, any list of them is all of one edition.
data Converted { source: read Source, conversion: read Conversion }

fn compare_edition(tracks: [Track], edition: Str) {
  claim succeeds == every track in tracks {
    if track.source.edition == edition { lacks_nothing(track, tracks) }
  }

  converted = tracks.filter_map(track => {
    if track.source.edition == edition and track.conversion is some(conversion) {
      Converted { source: track.source, conversion }
    } else {
      none
    }
  })

  check_tracks(converted, blocks_of(converted))
}

// Returns each block that was sent for any of the tracks, once.
fn blocks_of(tracks: [Converted]) -> List<Block> {
  claim every block: Block {
    result.has(block) == any track in tracks { track.conversion.was_sent(block) }
  }

  var blocks = Set<Block>()
  for at, track in tracks {
    invariant every block: Block {
      blocks.has(block) == any done in tracks[..at] { done.conversion.was_sent(block) }
    }

    blocks.extend(track.conversion.blocks())
  }

  blocks.into_list()
}

// It's quicker to check this many tracks against every block than to sort out which they need.
const few_tracks = 16

// Fails if one of the tracks lacks a known block that belongs in one of its answers. Each half of
// the tracks gets only the blocks that it needs, since one track may have been sent far more than
// the rest.
fn check_tracks(tracks: [Converted], take known: List<Block>) {
  claim succeeds == every track in tracks {
    every block in known { track.conversion.has_everywhere(block) }
  }

  if tracks.size > few_tracks {
    (left, right) = (tracks[..tracks.size / 2], tracks[tracks.size / 2..])
    check_tracks(left, relevant_to(left, known))
    check_tracks(right, relevant_to(right, known))
    return
  }

  all_known = [known]
  for track in tracks {
    track.conversion.check_against(all_known) catch ServiceError(error) {
      fail Contradiction { source: track.source, error }
    }
  }
}

// Returns the blocks that belong in some answer for one of the tracks.
fn relevant_to(tracks: [Converted], blocks: [Block]) -> List<Block> {
  claim every block in result { blocks.has(block) }
  claim every block in blocks {
    result.has(block) or every track in tracks { track.conversion.has_everywhere(block) }
  }

  targets = search.merge(tracks.flat_map(track => track.conversion.into_view.regions), 0)
  sources = search.merge(tracks.flat_map(track => track.conversion.from_old.regions), 0)
  blocks.filter(
    block => search.any_overlaps(targets, block.target)
      or search.any_overlaps(sources, block.source)
  )
}
