import cli
import io
import settings
import ./bed
import ./block_server { BlockServer }
import ./comparison { Contradiction }
import ./feature_server { FeatureServer }
import ./figure
import ./genome { Position, Region }
import ./report
import ./scale { Width }
import ./service { Service, ServiceError }
import ./tracks { Servers, Source, Track, View }

// Draws gene tracks from different editions of a genome in one figure. REGION is counted from 1,
// as in chr1:1001-2000. FEATURES_URL and BLOCKS_URL say where the two servers are.
data Options {
  edition: Edition,   // the edition that REGION and the figure are in
  region: Region,     // what to draw
  sources: Sources,   // a track, and the edition that it was recorded against
  width: Width = 80,  // the most columns to spread the region over
  // the longest gap between blocks to search, by default REGION's length
  max_gap: Position?,
  // draw a feature whole across insertions and deletions of up to N bases
  join: Position = 0,
  bed: Bool,  // print the mapped pieces as BED, counted from 0, in place of the figure
}

Options is cli.Cli {
  edition as "-e --edition NAME"
  region as "REGION"
  sources as "TRACK@EDITION"
  width as "-w --width"
}

type Edition = Text where not it.is_empty(), "can't be empty"
type Sources = List<Source> where it.size > 0

data MissingSetting { name: LogLine }

fn connect() -> Servers {
  features = settings.url("FEATURES_URL") else fail MissingSetting { name: "FEATURES_URL" }
  blocks = settings.url("BLOCKS_URL") else fail MissingSetting { name: "BLOCKS_URL" }
  Servers {
    features: FeatureServer { service: Service("the feature server", features) },
    blocks: BlockServer { service: Service("the block server", blocks) },
  }
}

fn main() -> u8 {
  // Nothing is printed after a track has failed, and nothing is fetched once printing has begun.
  claim before Console.print(_) {
    Servers.track never failed and comparison.compare(_) returned _
  }

  claim never uses Stdout except [Console.print, Stdout.flush, cli.read, cli.report]
  claim before Servers.track(_, _, _, _) { Console.print never called }
  claim if result == 0 {
    Servers.track never failed and comparison.compare never failed
  }

  // Only a track's own answers have their features compared, so it mustn't be fetched again.
  claim before Servers.track(_, wanted, _, _) { Servers.track(source: wanted) never called }

  options = cli.read<Options>("twomaps") catch e { return cli.report(e) }
  servers = connect() catch e {
    return match e {
      MissingSetting(missing) => io.report(2, "twomaps: {missing.name} isn't set")
      else => io.report(2, "twomaps: {e}")
    }
  }

  view = View { edition: options.edition, region: options.region }
  max_gap = options.max_gap else view.region.span.length()

  // A track that's named twice is printed twice, and everything else is done for it once.
  distinct = Set.of(options.sources)
  var gathered = List<Track>()
  for source in distinct {
    invariant every Servers.track(_, fetched, _, _) returned _ { not _rest.has(fetched) }

    track = servers.track(source, view, max_gap) catch ServiceError(e) { return refuse(source, e) }
    gathered.push(track)
  }

  comparison.compare(gathered) catch Contradiction(e) { return refuse(e.source, e.error) }

  named = options.sources.map(source => track_of(gathered, source))
  if options.bed { print_bed(named, options) } else { print_figure(named, view, options) }

  // There's no warning about a figure that couldn't be written.
  if Stdout.flush() is :done {
    for track in gathered { warn_if_empty(track) }
    if options.bed {
      for track in gathered { note_if_unmapped(track) }
    }
  }

  0
}

fn track_of(tracks: [Track], source: Source) -> read Track {
  from tracks

  tracks.first_where(track => track.source == source) else panic("each source was gathered")
}

fn print_bed(tracks: [read Track], options: Options) {
  for track in tracks {
    for line in bed.lines(track, options.join) { Console.print(line) }
  }
}

fn print_figure(tracks: [read Track], view: View, options: Options) {
  var lines = figure.draw(view, tracks, options.width, options.join)
  for track in tracks {
    lines.append([""] + report.describe(track, view.region, options.join))
  }

  for line in lines { Console.print(line) }
}

// A name that's spelled another way on a server looks the same as a region with no features.
fn warn_if_empty(track: Track) {
  if not track.features.is_empty() { return }
  io.print_error(
    "twomaps: warning: {track.source} has no features here; check that track and sequence names match exactly"
  )
}

// BED has no line for an unmapped base, so without this a dropped or tied gene would just vanish.
fn note_if_unmapped(track: Track) {
  totals = report.balance_if_unmapped(track.features) else return
  io.print_error(
    "twomaps: note: {track.source} has {totals}; run without --bed to list the unmapped ones"
  )
}

fn refuse(source: Source, error: ServiceError) -> u8 {
  io.report(1, "twomaps: can't fetch {source}: {error.reason}")
}
