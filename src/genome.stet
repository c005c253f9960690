// Places in a genome. Inside the program, bases are counted from zero and a span leaves out its
// end. People and the block server count from one and include the end, and only this module
// converts between the two.
import printf

// The largest whole number that every JSON library reads exactly.
pub const max_position = (1 << 53) - 1

pub type Position = Int where 0 <= it <= max_position

// One or more bases in a row.
pub data Span { start: Position, end: Position } where start < end

// Returns none unless these are the bounds of at least one base.
pub fn Span.from_zero(start: Int, end: Int) -> Span? {
  claim (result is not none) == (0 <= start < end <= max_position)
  claim if result is some(span) { span.start == start and span.end == end }

  if 0 <= start < end <= max_position { Span { start, end } } else { none }
}

// Returns none unless these are the numbers of a first and a last base.
pub fn Span.from_one(first: Int, last: Int) -> Span? {
  claim (result is not none) == (1 <= first <= last <= max_position)
  claim if result is some(span) {
    every base: Int { span.has(base) == (first <= base + 1 <= last) }
  }

  claim if result is some(span) { span.first() == first and span.last() == last }

  if 1 <= first <= last <= max_position { Span { start: first - 1, end: last } } else { none }
}

// The first and last bases, counted from one.
pub fn Span.first(self) -> Position { @start + 1 }
pub fn Span.last(self) -> Position { @end }

pub fn Span.length(self) -> Position { @end - @start }
pub spec fn Span.has(self, base: Int) -> Bool { @start <= base < @end }
pub fn Span.contains(self, other: Span) -> Bool { @start <= other.start and other.end <= @end }
pub fn Span.overlaps(self, other: Span) -> Bool { @start < other.end and other.start < @end }

pub fn Span.intersection(self, other: Span) -> Span? {
  Span.from_zero(max(@start, other.start), min(@end, other.end))
}

// Makes a name safe to print. Whatever puts a name into text calls this, and nothing cleans a line
// afterward. A Region and a Source do so for their own names. Leaving it to a table or a log line
// wouldn't do, as each has its own way with control characters, and a table leaves some out.
pub fn shown(name: Str) -> Text { printf.replace_control_chars(name) }

// The name of a chromosome or a scaffold.
pub type Sequence = Text where not it.is_empty(), "has no name"

pub data Region { sequence: Sequence, span: Span }

pub spec fn Region.has(self, sequence: Str, base: Int) -> Bool {
  @sequence == sequence and @span.has(base)
}

pub fn Region.contains(self, other: Region) -> Bool {
  @sequence == other.sequence and @span.contains(other.span)
}

pub fn Region.intersection(self, other: Region) -> Span? {
  if @sequence == other.sequence { @span.intersection(other.span) } else { none }
}

pub fn Region.overlaps(self, other: Region) -> Bool {
  @sequence == other.sequence and @span.overlaps(other.span)
}

// The code and its claims both use `overlaps`, so a slip in it wouldn't show in those.
pub proof fn overlapping_is_sharing_a_base(a: Region, b: Region) {
  claim a.overlaps(b) == any base in a.span.start..a.span.end { b.has(a.sequence, base) }

  prove if a.overlaps(b) { b.has(a.sequence, max(a.span.start, b.span.start)) }
}

// A region is written as in a genome browser: chr1:1,001-2,000, counted from one.
pub Region is Shown {
  fn text(self) -> Text {
    "{shown(@sequence)}:{@span.first().with_commas()}-{@span.last().with_commas()}"
  }
}

pub Region is FromText {
  misfit = "must be SEQUENCE:FIRST-LAST, counted from 1, as in chr1:1001-2000"

  fn read(text: Str) -> Region? {
    (sequence, some(range)) = text.cut_last(':') else return none
    (first, some(last)) = range.cut('-') else return none
    if sequence.is_empty() { return none }
    Region {
      sequence,
      span: try Span.from_one(try parse_position(first), try parse_position(last)),
    }
  }
}

fn parse_position(text: Str) -> Position? {
  Position.of(try text.replace(",", "").parse_digits(10))
}

pub table Strand | sign: Str {
  forward        | "+"
  backward       | "-"
  unknown        | "."
}

pub fn Strand.from_sign(sign: Str) -> Strand? {
  Strand.all.first_where(strand => strand.sign == sign)
}

pub table opposite(strand: Strand) -> Strand {
  :forward  => :backward
  :backward => :forward
  :unknown  => :unknown
}

pub data Feature { id: Text, region: Region, strand: Strand }
