// Writes a track's mapped pieces as BED, for a genome browser.
import ./blocks { Landing }
import ./carried { Carried }
import ./chains { Chain, chains_of, label_of }
import ./genome { Position, Strand, shown }
import ./tracks { Track }

// A line's fields as they're printed, in the order that lines are sorted by. BED counts from zero
// and leaves out the end, as a Span does.
type Row { sequence: Text, start: Position, end: Position, label: Text, direction: Text }
  claim is_field(@sequence) and is_field(@label) and is_field(@direction)

Row is Ordered

// It isn't empty, and has no tab or line break.
spec fn is_field(text: Str) -> Bool {
  text.size > 0 and every byte in text.bytes { byte >= ' ' }
}

// The only control characters in these lines are the tabs between fields.
pub fn lines(track: Track, max_join: Position) -> List<Text> {
  // Whatever a server calls a feature, its line has exactly six fields.
  claim every line in result[1..] { line.bytes.parts('\t').size == 6 }
  claim every line in result { not line.bytes.has('\n') and not line.bytes.has('\r') }

  // The lines after the comment are those of the features' rows.
  claim every carried in track.features {
    every row in rows_of(carried, max_join) { result[1..].has(row.line()) }
  }

  claim every line in result[1..] {
    any carried in track.features {
      any row in rows_of(carried, max_join) { line == row.line() }
    }
  }

  comment = "# {track.source}"
  var rows = track.features.flat_map(carried => rows_of(carried, max_join))
  rows.sort()
  [comment] + rows.map(row => row.line())
}

fn rows_of(carried: Carried, max_join: Position) -> List<Row> {
  // Each mapped piece has a row, with the stretch and the direction that the figure and the list
  // give it, and there are no other rows.
  claim are_rows_for(result, chains_of(carried, max_join), carried.feature.strand)

  var rows = List<Row>()
  chains = chains_of(carried, max_join)
  for index, chain in chains {
    invariant are_rows_for(rows, chains[..index], carried.feature.strand)

    landing = chain.landing() else continue
    label = label_of(carried.feature.id, chains, index)
    rows.push(Row {
      sequence: shown(landing.region.sequence),
      start: landing.region.span.start,
      end: landing.region.span.end,
      label: if label.is_empty() { "." } else { label },
      direction: landing.strand(carried.feature.strand).sign,
    })
  }

  rows
}

spec fn are_rows_for(rows: [Row], chains: [Chain], strand: Strand) -> Bool {
  chain = chains.last() else return rows.size == 0
  earlier = chains[..chains.size - 1]
  landing = chain.landing() else return are_rows_for(rows, earlier, strand)
  rows.last() is some(row)
    and row.shows(landing, strand)
    and are_rows_for(rows[..rows.size - 1], earlier, strand)
}

spec fn Row.shows(self, landing: Landing, strand: Strand) -> Bool {
  is_shown_as(landing.region.sequence, @sequence)
    and @start == landing.region.span.start
    and @end == landing.region.span.end
    and @direction == landing.strand(strand).sign
}

spec fn is_shown_as(name: Str, text: Str) -> Bool {
  text.chars.remaining()
    == name.chars.remaining().map(c => if c.is_unsafe_to_print() { '\u{fffd}' } else { c })
}

fn Row.line(self) -> Text {
  // Cutting the line at its tabs gives the row back.
  claim result.bytes.parts('\t') is [sequence, start, end, label, score, direction]
    and sequence == @sequence.bytes
    and parsed_int(start) == @start
    and parsed_int(end) == @end
    and label == @label.bytes
    and score == "0".bytes
    and direction == @direction.bytes
  claim not result.bytes.has('\n') and not result.bytes.has('\r')

  "{@sequence}\t{@start}\t{@end}\t{@label}\t0\t{@direction}"
}
