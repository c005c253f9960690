// Accounts for every base of a track, and lists the features that aren't drawn as one plain bar.
import unicode
import ./atlas { Piece }
import ./blocks { Landing }
import ./carried { Carried }
import ./chains { Chain, bases_in, chains_of, is_bridged }
import ./genome { Feature, Position, Region, Strand, shown }
import ./tracks { Track }

pub fn describe(track: Track, view: Region, max_join: Position) -> List<Text> {
  count = track.features.size.with_noun("feature", "features")
  var lines: List<Text> = ["{track.source}: {count}, {balance(track.features)}"]
  if track.conversion is some(conversion) {
    if max_join > 0 { lines.push("  {tally(track.features, max_join)}") }
    if conversion.searched.is_empty() {
      lines.push("  nothing searched: no block leads into the figure")
    }

    for region in conversion.searched { lines.push("  searched {region}") }
  }

  for carried in track.features {
    if needs_listing(carried.pieces, view) { lines.append(listing(carried, view, max_join)) }
  }

  lines
}

fn needs_listing(pieces: [Piece], view: Region) -> Bool {
  // No split, tie or loss goes unmentioned, and nor does a feature that went somewhere else.
  claim if not result {
    pieces.size == 1 and pieces[0].fate is :mapped(landing) and landing.region.overlaps(view)
  }

  [only] = pieces else return true
  only.visible_span(view) is none
}

// How a feature came across.
type Verdict = intact | joined | split | unplaced

fn verdict(carried: Carried, max_join: Position) -> Verdict {
  claim result == verdict_for(carried.pieces, max_join)

  if not carried.pieces.any(piece => piece.fate is :mapped(_)) { return :unplaced }
  [only] = chains_of(carried, max_join) else return :split
  if only.is_joined() { :joined } else { :intact }
}

spec fn verdict_for(pieces: [Piece], max_join: Int) -> Verdict {
  if (every piece in pieces { piece.fate is not :mapped(_) }) {
    :unplaced
  } else if (any at in 1..pieces.size { not is_bridged(pieces, at, max_join) }) {
    :split
  } else if pieces.size > 1 {
    :joined
  } else {
    :intact
  }
}

data Tally { intact: Int, joined: Int, split: Int, unplaced: Int }

Tally is Shown {
  fn text(self) -> Text {
    "{@intact.with_commas()} intact, {@joined.with_commas()} joined, {@split.with_commas()} split, {@unplaced.with_commas()} unplaced"
  }
}

fn tally(features: [Carried], max_join: Position) -> Tally {
  // Each feature is counted once.
  claim result.intact + result.joined + result.split + result.unplaced == features.size
  claim result.intact == count_of(features, max_join, :intact)
  claim result.joined == count_of(features, max_join, :joined)
  claim result.split == count_of(features, max_join, :split)

  var counts = Tally { intact: 0, joined: 0, split: 0, unplaced: 0 }
  for carried in features {
    match verdict(carried, max_join) {
      :intact => counts.intact += 1
      :joined => counts.joined += 1
      :split => counts.split += 1
      :unplaced => counts.unplaced += 1
    }
  }

  counts
}

spec fn count_of(features: [Carried], max_join: Int, wanted: Verdict) -> Int {
  features.count(carried => verdict_for(carried.pieces, max_join) == wanted)
}

// Many long features can add up to more than an Int holds.
data Totals { total: i128, mapped: i128, unmapped: i128 }

// The total comes from the features as they were recorded, and the other two from their pieces.
fn add_up(features: [Carried]) -> Totals {
  claim result.total == result.mapped + result.unmapped
  claim result.total == features.sum(carried => carried.feature.region.span.length())
  claim result.mapped == features.sum(carried => mapped_bases(carried.pieces))

  var total: i128 = 0, mapped: i128 = 0, unmapped: i128 = 0
  for carried in features {
    invariant total == mapped + unmapped

    total += carried.feature.region.span.length()
    for at, piece in carried.pieces {
      invariant total == mapped + unmapped + carried.pieces[at..].sum(rest => rest.source.length())

      match piece.fate {
        :mapped(landing) => mapped += landing.region.span.length()
        :unaligned | :tied(_) => unmapped += piece.source.length()
      }
    }
  }

  Totals { total, mapped, unmapped }
}

spec fn mapped_bases(pieces: [Piece]) -> Int {
  pieces.sum(piece => if piece.fate is :mapped(_) { piece.source.length() } else { 0 })
}

fn balance(features: [Carried]) -> Text {
  Totals { total, mapped, unmapped } = add_up(features)
  noun = if total == 1 { "base" } else { "bases" }
  "{with_commas(total)} {noun} = {with_commas(mapped)} mapped + {with_commas(unmapped)} unmapped"
}

// An i128 has no `with_commas`, but its text does.
fn with_commas(bases: i128) -> Text { "{bases}".with_commas() }

// Returns the totals, unless every base is mapped.
pub fn balance_if_unmapped(features: [Carried]) -> Text? {
  claim (result is none) == every carried in features {
    every piece in carried.pieces { piece.fate is :mapped(_) }
  }

  if add_up(features).unmapped > 0 { balance(features) } else { none }
}

fn listing(carried: Carried, view: Region, max_join: Position) -> List<Text> {
  feature = carried.feature
  chains = chains_of(carried, max_join)
  var rows = List<List<Text>>()
  for index, chain in chains {
    source = Region { sequence: feature.region.sequence, span: chain.source() }
    (text, details) = if chain.is_joined() {
      joined_outcome(chain, feature, view)
    } else {
      outcome(chain.pieces[0], feature.strand, view)
    }

    rows.push(["{index + 1}/{chains.size}", "{source}", source.span.length().with_commas(), text])
    for detail in details { rows.push(["", "", "", "  {detail}"]) }
  }

  heading = "  {shown(feature.id)} {feature.region} ({feature.strand.sign}): {balance([carried])}"
  body = unicode.format_table(rows, [:right, :left, :right])
  ["", heading] + body.lines().map(line => "    {line}")
}

// Returns the end of the piece's row, and the lines to go below it.
fn outcome(piece: Piece, strand: Strand, view: Region) -> (Text, List<Text>) {
  match piece.fate {
    :mapped(landing) => ("to {destination(landing, strand, landing.region.overlaps(view))}", [])
    :unaligned => ("unmapped: no block covers it", [])
    :tied(landings) => (
      "unmapped: {landings.size} equally good destinations",
      landings.map(landing => destination(landing, strand, landing.region.overlaps(view))),
    )
  }
}

fn joined_outcome(chain: Chain, feature: Feature, view: Region) -> (Text, List<Text>) {
  landing = chain.landing() else panic("a joined piece is mapped")
  place = destination(landing, feature.strand, chain.is_visible(view))
  gaps = chain.gaps()
  before = chain.source().length().with_commas()
  lost = bases_in(gaps, :lost).with_commas()
  gained = bases_in(gaps, :gained).with_commas()
  after = landing.region.span.length().with_commas()
  details = gaps.map(gap => match gap.change {
    :lost => "lost {Region { ..feature.region, span: gap.span }}"
    :gained => "gained {Region { ..landing.region, span: gap.span }}"
  })

  ("to {place}, joined: {before} - {lost} lost + {gained} gained = {after}", details)
}

fn destination(landing: Landing, strand: Strand, is_in_figure: Bool) -> Text {
  var text = "{landing.region} ({landing.strand(strand).sign})"
  if landing.is_flipped { text.add(", flipped") }
  if not is_in_figure { text.add(", outside the figure") }
  text
}
