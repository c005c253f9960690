// Accounts for every base of a track, and lists the features that aren't drawn as one bar.
import unicode
import ./atlas { Piece }
import ./blocks { Landing }
import ./carried { Carried }
import ./figure
import ./genome { Feature, Region, Strand }
import ./tracks { Track }

pub fn describe(track: Track, view: Region) -> List<Text> {
  count = track.features.size.with_noun("feature", "features")
  var lines: List<Text> = ["{track.source}: {count}, {balance(track.features)}"]
  if track.conversion is some(conversion) {
    if conversion.searched.is_empty() {
      lines.push("  nothing searched: no block leads into the figure")
    }

    for region in conversion.searched { lines.push("  searched {region}") }
  }

  for carried in track.features {
    if needs_listing(carried.pieces, view) { lines.append(listing(carried, view)) }
  }

  lines
}

fn needs_listing(pieces: [Piece], view: Region) -> Bool {
  // No split, tie or loss goes unmentioned, and nor does a feature that went somewhere else.
  claim if not result {
    pieces.size == 1 and pieces[0].fate is :mapped(landing) and landing.region.overlaps(view)
  }

  [only] = pieces else return true
  figure.drawn_span(only, view) is none
}

data Totals { total: i128, mapped: i128, unmapped: i128 }

// The total comes from the features as they were recorded, and the other two from their pieces.
fn add_up(features: [Carried]) -> Totals {
  claim result.total == result.mapped + result.unmapped
  claim result.total == features.sum(carried => carried.feature.region.span.length())
  claim result.mapped == features.sum(carried => mapped_bases(carried.pieces))

  var total: i128 = 0, mapped: i128 = 0, unmapped: i128 = 0
  for carried in features {
    invariant total == mapped + unmapped

    total += carried.feature.region.span.length()
    for at, piece in carried.pieces {
      invariant total == mapped + unmapped + carried.pieces[at..].sum(rest => rest.source.length())

      match piece.fate {
        :mapped(landing) => mapped += landing.region.span.length()
        :unaligned | :tied(_) => unmapped += piece.source.length()
      }
    }
  }

  Totals { total, mapped, unmapped }
}

spec fn mapped_bases(pieces: [Piece]) -> Int {
  pieces.sum(piece => if piece.fate is :mapped(_) { piece.source.length() } else { 0 })
}

fn balance(features: [Carried]) -> Text {
  Totals { total, mapped, unmapped } = add_up(features)
  noun = if total == 1 { "base" } else { "bases" }
  "{"{total}".with_commas()} {noun} = {"{mapped}".with_commas()} mapped + {"{unmapped}".with_commas()} unmapped"
}

fn listing(carried: Carried, view: Region) -> List<Text> {
  feature = carried.feature
  var rows = List<List<Text>>()
  for index, piece in carried.pieces {
    source = Region { sequence: feature.region.sequence, span: piece.source }
    rows.push([
      "{index + 1}/{carried.pieces.size}",
      "{source}",
      piece.source.length().with_commas(),
      outcome(piece, feature.strand, view),
    ])
    if piece.fate is :tied(landings) {
      for landing in landings {
        rows.push(["", "", "", "  {destination(landing, feature.strand, view)}"])
      }
    }
  }

  heading = "  {feature.id} {feature.region} ({feature.strand.sign}): {balance([carried])}"
  body = unicode.format_table(rows, [:right, :left, :right])
  ["", heading] + body.lines().map(line => "    {line}")
}

fn outcome(piece: Piece, strand: Strand, view: Region) -> Text {
  match piece.fate {
    :mapped(landing) => "to {destination(landing, strand, view)}"
    :unaligned => "unmapped: no block covers it"
    :tied(landings) => "unmapped: {landings.size} equally good destinations"
  }
}

fn destination(landing: Landing, strand: Strand, view: Region) -> Text {
  var text = "{landing.region} ({landing.strand(strand).sign})"
  if landing.is_flipped { text.add(", flipped") }
  if not landing.region.overlaps(view) { text.add(", outside the figure") }
  text
}
