// Draws the tracks as text, one above another, on the same scale.
import unicode
import ./atlas { Piece }
import ./blocks { Landing }
import ./chains { Chain, chains_of, label_of }
import ./genome { Position, Region, Span, Strand, shown }
import ./scale { Scale, Width }
import ./tracks { Track, View }

// The columns to the left of the view, where a bar that's cut off has its mark.
const margin = 2
const cut_off = "~"

const key = """
  Key  > forward   < reverse   = no direction   ~ runs off the edge   [2/3] piece 2 of 3
       Blocks: - same direction   x flipped   blank: nothing lands here
  """

const joined_key = "     Joined: * has small gaps   . none of its bases lands here"

table glyph(strand: Strand) -> Str {
  :forward  => ">"
  :backward => "<"
  :unknown  => "="
}

pub fn draw(view: View, tracks: [read Track], width: Width, max_join: Position) -> List<Text> {
  scale = Scale(view.region.span, width)
  (numbers, ticks) = scale.ruler()
  per_column = scale.bases_per_column.with_noun("base", "bases")
  var lines: List<Text> = [
    "{view.region} in {shown(view.edition)}, {per_column} to a column",
    "",
    indent(numbers),
    indent(ticks),
  ]
  for track in tracks {
    lines.append(["", "{track.source}"])
    if track.conversion is some(conversion) {
      lines.push(indent(block_row(conversion.landings, view.region, scale)) + "  blocks")
    }

    bars = bars_of(track, view.region, scale, max_join)
    lines.append(if bars.is_empty() { [indent("(nothing to draw)")] } else { stack(bars) })
  }

  lines.append([""] + key.lines().map(line => Text(line)))
  if max_join > 0 { lines.push(joined_key) }
  lines
}

fn indent(line: Str) -> Text { " ".repeat(margin) + line }

table Mark | sign: Str {
  blank    | " "
  same     | "-"
  flipped  | "x"
}

// Shows where the other edition lands, so that an empty stretch isn't mistaken for one without
// genes.
fn block_row(landings: [Landing], view: Region, scale: Scale) -> Text {
  marks(landings, view, scale).map(mark => mark.sign).join("")
}

// A flip wins a column that it shares.
fn marks(landings: [Landing], view: Region, scale: Scale) -> List<Mark> {
  require scale.span == view.span
  claim result.size == scale.columns()
  claim every column, mark in result { mark == mark_for(landings, view, scale, column) }

  var cells = List.filled(scale.columns(), Mark.blank)
  for landing in landings {
    seen = landing.region.intersection(view) else continue
    (first, last) = (scale.column(seen.start), scale.column(seen.end - 1))
    prove every column: Int {
      is_in_column(landing, view, scale, column) == (first <= column <= last)
    } by {
      columns_run_from_end_to_end(landing, view, scale, seen, first, last, column)
    }

    for column in first..=last {
      if landing.is_flipped {
        cells[column] = :flipped
      } else if cells[column] == :blank {
        cells[column] = :same
      }
    }
  }

  cells
}

spec fn mark_for(landings: [Landing], view: Region, scale: Scale, column: Int) -> Mark {
  if (any landing in landings {
    landing.is_flipped and is_in_column(landing, view, scale, column)
  }) {
    :flipped
  } else if (any landing in landings { is_in_column(landing, view, scale, column) }) {
    :same
  } else {
    :blank
  }
}

// One of the bases that the column stands for is landed on.
spec fn is_in_column(landing: Landing, view: Region, scale: Scale, column: Int) -> Bool {
  start = view.span.start + column * scale.bases_per_column
  any base in start..start + scale.bases_per_column {
    view.span.has(base) and landing.region.has(view.sequence, base)
  }
}

// Text that starts at a column of the page.
data Placed { column: Int, text: Text }

fn Placed.end(self) -> Int { @column + unicode.display_width(@text) }

// A piece of a feature, with its label below it.
data Bar { body: Placed, label: Placed }

fn Bar.start(self) -> Int { min(@body.column, @label.column) }
fn Bar.end(self) -> Int { max(@body.end(), @label.end()) }

fn bars_of(track: Track, view: Region, scale: Scale, max_join: Position) -> List<Bar> {
  var bars = List<Bar>()
  for carried in track.features {
    chains = chains_of(carried, max_join)
    for index, chain in chains {
      if not chain.is_visible(view) { continue }
      label = label_of(carried.feature.id, chains, index)
      bars.push(bar(chain, carried.feature.strand, label, view, scale))
    }
  }

  bars
}

fn bar(chain: Chain, strand: Strand, take label: Text, view: Region, scale: Scale) -> Bar {
  landing = chain.landing() else panic("only a mapped piece is drawn")
  seen = landing.region.intersection(view) else panic("a drawn piece is in the view")
  (first, last) = (scale.column(seen.start), scale.column(seen.end - 1))
  before = if landing.region.span.start < seen.start { cut_off } else { "" }
  after = if landing.region.span.end > seen.end { cut_off } else { "" }
  arrow = glyph(landing.strand(strand))
  cells = if chain.is_joined() {
    filled = filled_columns(chain.pieces, view, scale, first, last)
    filled.map(is_filled => if is_filled { arrow } else { "." }).join("")
  } else {
    arrow.repeat(last - first + 1)
  }

  // A label moves left to stay inside the figure, if it can.
  label_column = min(first, max(scale.columns() - unicode.display_width(label), 0))
  Bar {
    body: Placed { column: margin + first - before.size, text: "{before}{cells}{after}" },
    label: Placed { column: margin + label_column, text: label },
  }
}

// For each column from `first` to `last`, whether a base of one of the pieces lands in it.
fn filled_columns(
  pieces: [Piece],
  view: Region,
  scale: Scale,
  first: Int,
  last: Int,
) -> List<Bool> {
  require scale.span == view.span
  claim result.size == last - first + 1
  claim every at, is_filled in result {
    is_filled == any piece in pieces {
      piece.fate is :mapped(landing) and is_in_column(landing, view, scale, first + at)
    }
  }

  var cells = List.filled(last - first + 1, false)
  for piece in pieces {
    seen = piece.visible_span(view) else continue
    (from, to) = (scale.column(seen.start), scale.column(seen.end - 1))
    prove every column: Int {
      if piece.fate is :mapped(landing) {
        is_in_column(landing, view, scale, column) == (from <= column <= to)
      }
    } by {
      if piece.fate is :mapped(landing) {
        columns_run_from_end_to_end(landing, view, scale, seen, from, to, column)
      }
    }

    for column in from..=to { cells[column - first] = true }
  }

  cells
}

// A lane that has a bar in it, and the first column that the bar and its label leave free.
data Taken { lane: Int, end: Int }

// Puts each bar in the first lane that has room for it and its label, so that none hides another.
// A whole chromosome can need 100,000 lanes, which is too many to look through for each bar.
fn into_lanes(bars: [Bar]) -> List<List<Bar>> {
  var lanes = List<List<Bar>>(), taken = Heap<Taken>(), free = Heap<Int>()
  for bar in bars.sorted_by(bar => bar.start()) {
    while taken.peek() is some(Taken { lane, end }) and end < bar.start() {
      free.push(lane, is_lower)
      taken.pop(ends_sooner)
    }

    lane = free.pop(is_lower) else lanes.size
    if lane == lanes.size { lanes.push([]) }
    lanes[lane].push(bar)
    taken.push(Taken { lane, end: bar.end() }, ends_sooner)
  }

  lanes
}

fn is_lower(a: Int, b: Int) -> Bool { a < b }
fn ends_sooner(a: Taken, b: Taken) -> Bool { a.end < b.end }

fn stack(bars: [Bar]) -> List<Text> {
  into_lanes(bars)
    .flat_map(lane => [row(lane.map(bar => bar.body)), row(lane.map(bar => bar.label))])
}

fn row(items: [Placed]) -> Text {
  var line = "", end = 0
  for item in items {
    line.add(" ".repeat(item.column - end) + item.text)
    end = item.end()
  }

  line
}

// ## Lemmas

proof fn columns_run_from_end_to_end(
  landing: Landing,
  view: Region,
  scale: Scale,
  seen: Span,
  first: Int,
  last: Int,
  column: Int,
) {
  require landing.region.intersection(view) == seen
  require first * scale.bases_per_column
    <= seen.start - view.span.start
    < (first + 1) * scale.bases_per_column
  require last * scale.bases_per_column
    <= seen.end - 1 - view.span.start
    < (last + 1) * scale.bases_per_column
  claim is_in_column(landing, view, scale, column) == (first <= column <= last)

  prove if first <= column <= last {
    landing.region.has(
      view.sequence,
      max(seen.start, view.span.start + column * scale.bases_per_column),
    )
  }
}
