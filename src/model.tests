// What the command should say, worked out a base at a time from README.md and NOTES.md. It counts
// from one, and calls nothing of the program's.
import random
import ./fake_servers { Gene, Link, Place }

// What the servers hold, and what the user asks for. A source is a track and its edition.
pub data World {
  links: List<Link>,
  genes: List<Gene>,
  view: Place,
  sources: List<(Text, Text)>,
  width: Int,
  max_gap: Int?,
  join: Int = 0,
  is_bed: Bool = false,
}

// ## Making one up

// Everything is crowded onto some 50 bases of two sequences, so that most worlds have ties, splits
// and gaps. Those bases are the first, or pass 1,000, or are the last that there can be.
pub fn World.random(seed: u64) -> World {
  var rng = random.new(seed)
  origin = pick(edit rng, [0, 980, (1 << 53) - 51])
  var links = List<Link>(), genes = List<Gene>()
  for _ in 0..rng.below(14) {
    extra = rng.below(pick(edit rng, [3, 15]))
    link = Link {
      edition: pick(edit rng, ["v1"[..], "v1", "v1", "v3"]),
      from: random_place(edit rng, origin, extra),
      to: random_place(edit rng, origin, extra),
      strand: pick(edit rng, ["+"[..], "-"]),
      score: rng.below(2) - 1,
    }

    links.append(if rng.below(4) == 0 { cut_up(link, rng.below(extra + 1)) } else { [link] })
  }

  sources: List<(Text, Text)> = [
    ("genes", "v1"),
    ("repeats", "v1"),
    ("genes", "v2"),
    ("genes", "v3"),
  ]
  for number in 0..rng.below(20) {
    (track, edition) = pick(edit rng, sources + [sources[0]])
    extra = rng.below(pick(edit rng, [2, 15]))
    genes.push(Gene {
      track,
      edition,
      id: "{pick(edit rng, ["g"[..], "longer"])}{number % 12}",
      place: random_place(edit rng, origin, extra),
      strand: pick(edit rng, ["+"[..], "-", "."]),
    })

    if rng.below(8) == 0 { genes.push(pick(edit rng, genes)) }
  }

  var asked = sources
  rng.shuffle(edit asked)
  first = origin + 1 + rng.below(20)
  World {
    links,
    genes,
    view: Place { sequence: "a", first, last: first + rng.below(31) },
    sources: copy asked[rng.below(3)..],
    width: if rng.below(3) == 0 { 80 } else { 1 + rng.below(20) },
    max_gap: if rng.below(3) == 0 { none } else { rng.below(10) },
  }
}

// A random world with --join, and with alignments that small insertions and deletions have broken
// up. Some of their parts overlap or change places, and the world's other links still compete.
pub fn World.random_with_joins(seed: u64) -> World {
  var world = World.random(seed), rng = random.new(~seed)
  origin = min(max(world.view.first - 10, 0), (1 << 53) - 81)
  for _ in 0..1 + rng.below(2) {
    sequence = pick(edit rng, ["a"[..], "b"])
    strand = pick(edit rng, ["+"[..], "-"])
    score = rng.below(3)
    var from = origin + 1, along = 5
    while from < origin + 40 and along < 50 {
      extra = rng.below(5)
      to = origin + if strand == "+" { along } else { 60 - along - extra }
      world.links.push(Link {
        from: Place { sequence, first: from, last: from + extra },
        to: Place { sequence: "a", first: to, last: to + extra },
        strand,
        score,
      })

      from += extra + 1 + pick(edit rng, [0, 0, 1, 2, 4])
      along += extra + 1 + pick(edit rng, [-1, 0, 0, 1, 2, 4, 9])
    }

    for number in 0..1 + rng.below(4) {
      world.genes.push(Gene {
        edition: "v1",
        id: "long{number}",
        place: Place { ..random_place(edit rng, origin, rng.below(30)), sequence },
        strand: pick(edit rng, ["+"[..], "-", "."]),
      })
    }
  }

  World { ..world, join: pick(edit rng, [1, 2, 3, 4, 9, (1 << 53) - 1]) }
}

fn pick<T: Copy>(edit rng: random.Rng, choices: [T]) -> T { choices[rng.below(choices.size)] }

fn random_place(edit rng: random.Rng, origin: Int, extra: Int) -> Place {
  first = origin + 1 + rng.below(36)
  Place { sequence: pick(edit rng, ["a"[..], "a", "a", "b"]), first, last: first + extra }
}

// The same alignment as two links, the first with `size` bases.
fn cut_up(link: Link, size: Int) -> List<Link> {
  if size == 0 { return [link, link] }
  cut = link.from.first + size
  [(link.from.first, cut - 1), (cut, link.from.last)].map(((first, last)) => {
    (a, b) = (link.send(first).base, link.send(last).base)
    Link {
      ..link,
      from: Place { ..link.from, first, last },
      to: Place { ..link.to, first: min(a, b), last: max(a, b) },
    }
  })
}

pub fn World.command(self) -> Text {
  view = "{@view.sequence}:{@view.first}-{@view.last}"
  sources = @sources.map(((track, edition)) => "{track}@{edition}").join(" ")
  gap = if @max_gap is some(bases) { " --max-gap {bases}" } else { "" }
  join = if @join > 0 { " --join {@join}" } else { "" }
  bed = if @is_bed { " --bed" } else { "" }
  "-e v2 -w {@width} {view} {sources}{gap}{join}{bed}"
}

// ## Where a base goes

data Spot { sequence: Text, base: Int, is_flipped: Bool }

Spot is Ordered

fn Place.bases(self) -> List<Int> { List.filled_by(@size(), along => @first + along) }
fn Place.size(self) -> Int { @last - @first + 1 }

fn Place.has(self, sequence: Str, base: Int) -> Bool {
  @sequence == sequence and @first <= base <= @last
}

fn Link.send(self, base: Int) -> Spot {
  targets = if @strand == "-" { @to.bases().reversed() } else { @to.bases() }
  Spot { sequence: @to.sequence, base: targets[base - @from.first], is_flipped: @strand == "-" }
}

fn World.best_spots(self, edition: Str, sequence: Str, base: Int) -> List<Spot> {
  if edition == "v2" { return [Spot { sequence, base, is_flipped: false }] }
  covering = @links.filter(link => link.edition == edition and link.from.has(sequence, base))
  best = covering.filter(link => covering.all(rival => rival.score <= link.score))
  Set.of(best.map(link => link.send(base))).into_list().sorted()
}

// Bases of a gene that travel together. `spots` are the first one's best destinations.
data Run { place: Place, spots: List<Spot> }

fn Spot.moved(self, bases: Int) -> Spot {
  Spot { ..self, base: if @is_flipped { @base - bases } else { @base + bases } }
}

fn World.runs(self, gene: Gene) -> List<Run> {
  var runs = List<Run>()
  for base in gene.place.bases() {
    spots = @best_spots(gene.edition, gene.place.sequence, base)
    if runs.last() is some(run)
        and run.spots.map(spot => spot.moved(run.place.size())).sorted() == spots {
      runs[runs.size - 1].place.last = base
    } else {
      runs.push(Run { place: Place { ..gene.place, first: base, last: base }, spots })
    }
  }

  runs
}

fn Run.landing(self, spot: Spot) -> Place {
  other_end = spot.moved(@place.size() - 1).base
  Place {
    sequence: spot.sequence,
    first: min(spot.base, other_end),
    last: max(spot.base, other_end),
  }
}

fn Spot.strand(self, gene: Gene) -> Text {
  match (gene.strand[..], @is_flipped) {
    ("+", true) => "-"
    ("-", true) => "+"
    else => gene.strand
  }
}

fn World.visible(self, place: Place) -> List<Int> {
  place.bases().filter(base => @view.has(place.sequence, base))
}

// ## What joins

// What's numbered as one piece: an unmapped run, a mapped one, or several mapped ones that joined.
data Whole { runs: List<Run> }

fn World.wholes(self, gene: Gene) -> List<Whole> {
  var wholes = List<Whole>()
  for run in @runs(gene) {
    if wholes.find_last_where(whole => whole.is_mapped()) is some(at)
        and @joins(gene, wholes[at].last_run(), run) {
      wholes.truncate(at + 1)
      wholes[at].runs.push(run)
    } else {
      wholes.push(Whole { runs: [run] })
    }
  }

  wholes
}

fn World.joins(self, gene: Gene, first: Run, second: Run) -> Bool {
  ([a], [b]) = (first.spots[..], second.spots[..]) else return false
  lost = bases_between(first.place, second.place)
  (from, to) = (first.landing(a), second.landing(b))
  @join > 0
    and lost.size <= @join
    and not lost.any(base => @links.any(link => {
      link.edition == gene.edition and link.from.has(gene.place.sequence, base)
    }))
    and a.sequence == b.sequence
    and a.is_flipped == b.is_flipped
    and (if a.is_flipped { to.last < from.first } else { to.first > from.last })
    and bases_between(from, to).size <= @join
}

fn bases_between(a: Place, b: Place) -> List<Int> {
  var bases = List<Int>()
  for base in min(a.last, b.last) + 1..max(a.first, b.first) { bases.push(base) }
  bases
}

fn Whole.is_mapped(self) -> Bool { @runs[0].spots.size == 1 }
fn Whole.last_run(self) -> Run { @runs[@runs.size - 1] }

// Where each run of a mapped piece lands.
fn Whole.landings(self) -> List<Place> { @runs.map(run => run.landing(run.spots[0])) }

// From the lowest base of the places to the highest.
fn extent(places: [Place]) -> Place {
  bases = places.flat_map(place => place.bases()).sorted()
  Place { sequence: places[0].sequence, first: bases[0], last: bases[bases.size - 1] }
}

// ## Which genes are found

fn World.searched(self, edition: Str) -> List<Place> {
  if edition == "v2" { return [@view] }
  var reaching = List<(Text, Int)>()
  for link in @links.filter(link => link.edition == edition) {
    for base in link.from.bases() {
      if @view.has(link.to.sequence, link.send(base).base) {
        reaching.push((link.from.sequence, base))
      }
    }
  }

  var places = List<Place>()
  for (sequence, base) in reaching.sorted() {
    if places.last() is some(place)
        and place.sequence == sequence
        and base - place.last - 1 <= (@max_gap else @view.size()) {
      places[places.size - 1].last = base
    } else {
      places.push(Place { sequence, first: base, last: base })
    }
  }

  places
}

fn World.found(self, track: Str, edition: Str) -> List<Gene> {
  searched = @searched(edition)
  genes = @genes.filter(gene => {
    gene.track == track
      and gene.edition == edition
      and gene.place.bases()
        .any(base => searched.any(place => place.has(gene.place.sequence, base)))
  })

  Set.of(genes).into_list().sorted_by(gene => {
    (gene.place.sequence[..], gene.place.first, gene.place.last, gene.id[..])
  })
}

// The tracks to warn about, each once, in the order that they were first named.
pub fn World.empty_tracks(self) -> List<Text> {
  var names = List<Text>()
  for (track, edition) in @sources {
    if @found(track, edition).is_empty() { names.push_unique("{track}@{edition}") }
  }

  names
}

// ## The list

// Its lines, with no blank ones, a single space between words, and a tie's destinations sorted.
pub fn World.list(self) -> List<Text> {
  var lines = List<Text>()
  for (track, edition) in @sources {
    genes = @found(track, edition)
    plural = if genes.size == 1 { "" } else { "s" }
    lines.push("{track}@{edition}: {genes.size} feature{plural}, {@totals(genes)}")
    if edition != "v2" {
      if @join > 0 { lines.push(@tally(genes)) }
      searched = @searched(edition).map(place => "searched {place.written()}")
      lines.append(
        if searched.is_empty() {
          ["nothing searched: no block leads into the figure"]
        } else {
          searched
        }
      )
    }

    for gene in genes { lines.append(@entry(gene)) }
  }

  lines
}

fn Place.written(self) -> Text { "{@sequence}:{@first.with_commas()}-{@last.with_commas()}" }

fn World.totals(self, genes: [Gene]) -> Text {
  counts = genes.flat_map(gene => {
    gene.place.bases().map(base => @best_spots(gene.edition, gene.place.sequence, base).size)
  })

  (mapped, unmapped) = (counts.count(count => count == 1), counts.count(count => count != 1))
  plural = if counts.size == 1 { "" } else { "s" }
  "{counts.size} base{plural} = {mapped} mapped + {unmapped} unmapped"
}

fn World.tally(self, genes: [Gene]) -> Text {
  kinds = genes.map(gene => {
    wholes = @wholes(gene)
    if not wholes.any(whole => whole.is_mapped()) { return "unplaced"[..] }
    if wholes.size > 1 { "split" } else if wholes[0].runs.size > 1 { "joined" } else { "intact" }
  })

  ["intact"[..], "joined", "split", "unplaced"]
    .map(kind => "{kinds.count(each => each == kind)} {kind}")
    .join(", ")
}

fn World.entry(self, gene: Gene) -> List<Text> {
  runs = @runs(gene)
  if runs is [run] and run.spots is [spot] and not @visible(run.landing(spot)).is_empty() {
    return []
  }

  var lines: List<Text> = ["{gene.id} {gene.place.written()} ({gene.strand}): {@totals([gene])}"]
  wholes = @wholes(gene)
  for at, whole in wholes {
    place = extent(whole.runs.map(run => run.place))
    start = "{at + 1}/{wholes.size} {place.written()} {place.size()}"
    [run] = whole.runs else {
      lines.append(@joined_entry(gene, whole, start))
      continue
    }

    places = run.spots.map(spot => {
      landing = run.landing(spot)
      flip = if spot.is_flipped { ", flipped" } else { "" }
      outside = if @visible(landing).is_empty() { ", outside the figure" } else { "" }
      "{landing.written()} ({spot.strand(gene)}){flip}{outside}"
    })

    match places {
      [] => lines.push("{start} unmapped: no block covers it")
      [only] => lines.push("{start} to {only}")
      else => {
        lines.push("{start} unmapped: {places.size} equally good destinations")
        lines.append(places.sorted())
      }
    }
  }

  lines
}

fn World.joined_entry(self, gene: Gene, whole: Whole, start: Str) -> List<Text> {
  (sources, landings) = (whole.runs.map(run => run.place), whole.landings())
  var gaps = List<Text>(), lost = 0, gained = 0
  for at in 1..whole.runs.size {
    if bases_between(sources[at - 1], sources[at]) is [first, ..] {
      place = Place { ..sources[at], first, last: sources[at].first - 1 }
      gaps.push("lost {place.written()}")
      lost += place.size()
    }

    bases = bases_between(landings[at - 1], landings[at])
    if not bases.is_empty() {
      place = Place { ..landings[at], first: bases[0], last: bases[bases.size - 1] }
      gaps.push("gained {place.written()}")
      gained += place.size()
    }
  }

  spot = whole.runs[0].spots[0]
  flip = if spot.is_flipped { ", flipped" } else { "" }
  is_outside = landings.all(place => @visible(place).is_empty())
  outside = if is_outside { ", outside the figure" } else { "" }
  (from, to) = (extent(sources), extent(landings))
  sum = "{from.size()} - {lost} lost + {gained} gained = {to.size()}"
  ["{start} to {to.written()} ({spot.strand(gene)}){flip}{outside}, joined: {sum}"] + gaps
}

// Puts what the command printed below its key in the same form.
pub fn read_list(output: Str) -> List<Text> {
  (_, some(list)) = output.cut_text("lands here\n\n") else panic("there's no key")
  lines =
    list.lines().filter(line => not line.is_blank()).map(line => line.words().list().join(" "))
  lines.chunks_by(line => is_destination(line)).flat_map(run => {
    if is_destination(run[0]) { run.sorted() } else { copy run }
  })
}

fn is_destination(line: Str) -> Bool { line.starts_with("a:") or line.starts_with("b:") }

// ## BED

pub fn World.bed(self) -> Text {
  var output = ""
  for (track, edition) in @sources {
    output.add("# {track}@{edition}\n")
    pieces = @found(track, edition).flat_map(gene => @mapped_pieces(gene))
    for (sequence, first, last, name, strand) in pieces.sorted() {
      output.add("{sequence}\t{first - 1}\t{last}\t{name}\t0\t{strand}\n")
    }
  }

  output
}

// Each one's sequence, first and last base, label and direction.
fn World.mapped_pieces(self, gene: Gene) -> List<(Text, Int, Int, Text, Text)> {
  wholes = @wholes(gene)
  var pieces = List<(Text, Int, Int, Text, Text)>()
  for at, whole in wholes {
    [spot] = whole.runs[0].spots else continue
    place = extent(whole.landings())
    pieces.push(
      (place.sequence, place.first, place.last, label(gene, wholes, at), spot.strand(gene))
    )
  }

  pieces
}

// With --bed, the tracks that have unmapped bases and their totals, each once and in order.
pub fn World.tracks_to_note(self) -> List<(Text, Text)> {
  var notes = List<(Text, Text)>()
  for (track, edition) in @sources {
    totals = @totals(@found(track, edition))
    if @is_bed and not totals.ends_with("+ 0 unmapped") {
      notes.push_unique(("{track}@{edition}", totals))
    }
  }

  notes
}

// ## The figure

// A word of the figure, and its column. The view's first column is 0.
pub data Word { column: Int, text: Text }
pub data Bar { body: Word, label: Word }

// Which lane a bar is in is left open, so the bars are sorted.
pub data Drawing { name: Text, blocks: Text?, bars: List<Bar> }

Word is Ordered
Bar is Ordered

fn World.bases_per_column(self) -> Int {
  var bases = 1
  while bases * @width < @view.size() { bases += 1 }
  bases
}

// The bases that each column stands for.
pub fn World.columns(self) -> List<List<Int>> {
  @view.bases().chunks(@bases_per_column()).map(chunk => copy chunk)
}

// The columns that show any of the place.
fn World.columns_of(self, place: Place) -> List<Int> {
  var found = List<Int>()
  for column, bases in @columns() {
    if place.sequence == @view.sequence and bases.any(base => place.has(place.sequence, base)) {
      found.push(column)
    }
  }

  found
}

pub fn World.title(self) -> Text {
  plural = if @bases_per_column() == 1 { "" } else { "s" }
  "{@view.written()} in v2, {@bases_per_column()} base{plural} to a column"
}

pub fn World.drawings(self) -> List<Drawing> {
  @sources.map(((track, edition)) => Drawing {
    name: "{track}@{edition}",
    blocks: if edition == "v2" { none } else { @block_row(edition) },
    bars: @found(track, edition).flat_map(gene => @bars(gene)).sorted(),
  })
}

fn World.block_row(self, edition: Str) -> Text {
  var mapped = List<Spot>()
  for link in @links {
    for base in link.from.bases() {
      if @best_spots(edition, link.from.sequence, base) is [spot] { mapped.push(spot) }
    }
  }

  cells = @columns().map(bases => {
    here = mapped.filter(spot => spot.sequence == @view.sequence and bases.has(spot.base))
    if here.is_empty() { " "[..] } else if here.any(spot => spot.is_flipped) { "x" } else { "-" }
  })

  cells.join("")
}

fn World.bars(self, gene: Gene) -> List<Bar> {
  wholes = @wholes(gene)
  var bars = List<Bar>()
  for at, whole in wholes {
    [spot] = whole.runs[0].spots else continue
    filled = whole.landings().flat_map(place => @columns_of(place))
    if filled.is_empty() { continue }
    landing = extent(whole.landings())
    columns = @columns_of(landing)
    first = columns[0]
    glyph = match spot.strand(gene)[..] {
      "+" => ">"[..]
      "-" => "<"
      else => "="
    }

    cells = columns.map(column => if filled.has(column) { glyph } else { "." })
    var body = Word { column: first, text: cells.join("") }
    if landing.first < @view.first { body = Word { column: -1, text: "~{body.text}" } }
    if landing.last > @view.last { body.text.add("~") }

    text = label(gene, wholes, at)
    var column = first
    while column > 0 and column + text.size > @columns().size { column -= 1 }
    bars.push(Bar { body, label: Word { column, text } })
  }

  bars
}

fn label(gene: Gene, wholes: [Whole], at: Int) -> Text {
  name = if wholes[at].runs.size > 1 { "{gene.id}*" } else { gene.id }
  if wholes.size == 1 { name } else { "{name}[{at + 1}/{wholes.size}]" }
}

// Reads the tracks, which come between the ruler and the key.
pub fn read_drawings(output: Str) -> List<Drawing> {
  sections = output.cut_text("\n\nKey").0.split_text("\n\n").list()
  sections[2..].map(section => {
    lines = section.lines()
    blocks = lines[1].strip_suffix("  blocks").map(row => Text(row[2..]))
    lanes = lines[if blocks is none { 1 } else { 2 }..]
    bars = if lanes == ["  (nothing to draw)"] { [] } else { read_bars(lanes) }
    Drawing { name: lines[0], blocks, bars }
  })
}

// A lane is a line of bars, and a line with their labels in the same order.
fn read_bars(lanes: [Str]) -> List<Bar> {
  expect lanes.size > 0 and lanes.size % 2 == 0
  var bars = List<Bar>()
  for at in 0..lanes.size by 2 {
    (bodies, labels) = (read_words(lanes[at]), read_words(lanes[at + 1]))
    expect bodies.size == labels.size
    for i, body in bodies { bars.push(Bar { body, label: labels[i] }) }
  }

  bars.sorted()
}

pub fn read_words(line: Str) -> List<Word> {
  var words = List<Word>(), column = -2
  for text in line.split(' ') {
    if not text.is_empty() { words.push(Word { column, text }) }
    column += text.size + 1
  }

  words
}
