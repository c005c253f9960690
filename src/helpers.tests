// Short ways to write regions, blocks and tracks in tests. Regions are counted from one.
import ./answers { ask_about }
import ./arrivals { all_arrivals }
import ./atlas { Atlas }
import ./blocks { Block }
import ./carried { Carried }
import ./conversion { Conversion }
import ./genome { Feature, Region, Strand }
import ./tracks { Source, Track }

pub fn region(text: Str) -> Region { Region.read(text) else panic("not a region") }

pub fn block(source: Str, target: Str, is_flipped: Bool = false, score: Int = 1) -> Block {
  Block { source: region(source), target: region(target), is_flipped, score }
}

// A track whose features are given as an id, a region and a strand.
pub fn converted_track(blocks: List<Block>, features: [(Str, Str, Strand)]) -> Track {
  carried = features.map(((id, place, strand)) => {
    feature = Feature { id, region: region(place), strand }
    Carried.through(Atlas(feature.region, blocks, [feature.region]), feature)
  })

  from_old = ask_about([region("a:1-100")], _ => blocks)
  Track {
    source: Source { track: "genes", edition: "v1" },
    conversion: Conversion {
      searched: blocks.map(each => each.source),
      into_view: ask_about([region("b:1-100")], _ => blocks),
      landings: all_arrivals(from_old, region("b:1-100")),
      from_old,
    },
    features: carried,
  }
}
