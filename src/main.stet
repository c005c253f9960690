import cli
import io
import settings
import ./bed
import ./block_server { BlockServer }
import ./comparison { Contradiction }
import ./feature_server { FeatureServer }
import ./figure
import ./genome { Position, Region }
import ./report
import ./scale { Width }
import ./service { Service, ServiceError }
import ./tracks { Servers, Source, Track, View }

// Draws gene tracks from different editions of a genome in one figure. REGION is counted from 1,
// as in chr1:1001-2000. FEATURES_URL and BLOCKS_URL say where the two servers are.
data Options {
  edition: Edition,   // the edition that REGION and the figure are in
  region: Region,     // what to draw
  sources: Sources,   // a track, and the edition that it was recorded against
  width: Width = 80,  // the most columns to spread the region over
  // the longest gap between blocks to search, by default REGION's length
  max_gap: Position?,
  // draw a feature whole across insertions and deletions of up to N bases
  join: Position = 0,
  bed: Bool,  // print the mapped pieces as BED, counted from 0, in place of the figure
}

Options is cli.Cli {
  edition as "-e --edition NAME"
  region as "REGION"
  sources as "TRACK@EDITION"
  width as "-w --width"
}

type Edition = Text where not it.is_empty(), "can't be empty"
type Sources = List<Source> where it.size > 0

data MissingSetting { name: LogLine }

fn connect() -> Servers {
  features = settings.url("FEATURES_URL") else fail MissingSetting { name: "FEATURES_URL" }
  blocks = settings.url("BLOCKS_URL") else fail MissingSetting { name: "BLOCKS_URL" }
  Servers {
    features: FeatureServer { service: Service("the feature server", features) },
    blocks: BlockServer { service: Service("the block server", blocks) },
  }
}

fn main() -> u8 {
  // Nothing is printed after a track has failed, and nothing is fetched once printing has begun.
  claim before Console.print(_) {
    Servers.track never failed and comparison.compare(_) returned _
  }

  claim never uses Stdout except [Console.print, Stdout.flush, cli.read, cli.report]
  claim before Servers.track(_, _, _, _) { Console.print never called }
  claim if result == 0 {
    Servers.track never failed and comparison.compare never failed
  }

  // Only a track's own answers have their features compared, so it mustn't be fetched again.
  claim before Servers.track(_, wanted, _, _) { Servers.track(source: wanted) never called }

  options = cli.read<Options>("twomaps") catch e { return cli.report(e) }
  servers = connect() catch e {
    return match e {
      MissingSetting(missing) => io.report(2, "twomaps: {missing.name} isn't set")
      else => io.report(2, "twomaps: {e}")
    }
  }

  view = View { edition: options.edition, region: options.region }
  max_gap = options.max_gap else view.region.span.length()
  var gathered = List<Track>()
  for source in options.sources {
    invariant every Servers.track(_, fetched, _, _) returned _ {
      any track in gathered { track.source == fetched }
    }

    if gathered.find_where(track => track.source == source) is some(at) {
      gathered.push(gathered[at])
      continue
    }

    track = servers.track(source, view, max_gap) catch ServiceError(e) { return refuse(source, e) }
    gathered.push(track)
  }

  comparison.compare(gathered) catch Contradiction(e) { return refuse(e.source, e.error) }

  if options.bed {
    for track in gathered {
      for line in bed.lines(track, options.join) { Console.print(line) }
    }
  } else {
    var lines = figure.draw(view, gathered, options.width, options.join)
    for track in gathered {
      lines.append([""] + report.describe(track, view.region, options.join))
    }

    for line in lines { Console.print(line) }
  }

  // There's no warning about a figure that couldn't be written.
  if Stdout.flush() is :done {
    warn_of_empty(gathered)
    if options.bed { note_unmapped(gathered) }
  }

  0
}

// A name that's spelled another way on a server looks the same as a region with no features.
fn warn_of_empty(tracks: [Track]) {
  empty = tracks.filter_map(track => if track.features.is_empty() { track.source } else { none })
  for source in Set.of(empty) {
    io.print_error(
      "twomaps: warning: {source} has no features here; check that track and sequence names match exactly"
    )
  }
}

// BED has no line for an unmapped base, so without this a dropped or tied gene would just vanish.
fn note_unmapped(tracks: [Track]) {
  var seen = Set<Source>()
  for track in tracks {
    if not seen.add(track.source) { continue }
    totals = report.balance_if_unmapped(track.features) else continue
    io.print_error(
      "twomaps: note: {track.source} has {totals}; run without --bed to list the unmapped ones"
    )
  }
}

fn refuse(source: Source, error: ServiceError) -> u8 {
  io.report(1, "twomaps: can't fetch {source}: {error.reason}")
}
