// Writes a track's mapped pieces as BED, for a genome browser.
import printf
import ./chains { chains_of }
import ./figure
import ./genome { Position }
import ./tracks { Track }

// A line's fields as they're printed, in the order that lines are sorted by. BED counts from zero
// and leaves out the end, as a Span does.
data Row { sequence: Text, start: Position, end: Position, label: Text, direction: Text }

Row is Ordered

// The lines are safe to print as they are. Their only control characters are the tabs between
// fields.
pub fn lines(track: Track, max_join: Position) -> List<Text> {
  comment = printf.replace_control_chars("# {track.source}")
  [comment] + rows_of(track, max_join).map(row => row.line())
}

fn rows_of(track: Track, max_join: Position) -> List<Row> {
  var rows = List<Row>()
  for carried in track.features {
    chains = chains_of(carried, max_join)
    for index, chain in chains {
      landing = chain.landing() else continue
      label = figure.label_of(carried.feature.id, chains, index)
      rows.push(Row {
        sequence: printf.replace_control_chars(landing.region.sequence),
        start: landing.region.span.start,
        end: landing.region.span.end,
        label: if label.is_empty() { "." } else { label },
        direction: landing.strand(carried.feature.strand).sign,
      })
    }
  }

  rows.sort()
  rows
}

fn Row.line(self) -> Text { "{@sequence}\t{@start}\t{@end}\t{@label}\t0\t{@direction}" }
