test "the first base is 0 to 1 counted from zero, and 1 to 1 counted from one" {
  expect Span.from_zero(0, 1) == Span { start: 0, end: 1 }
  expect Span.from_one(1, 1) == Span { start: 0, end: 1 }
  expect Span.from_zero(1, 1) is none
  expect Span.from_one(0, 1) is none
}

test "spans that only touch have nothing in common" {
  left = Span { start: 0, end: 5 }
  expect not left.overlaps(Span { start: 5, end: 9 })
  expect left.intersection(Span { start: 5, end: 9 }) is none
  expect left.intersection(Span { start: 4, end: 9 }) == Span { start: 4, end: 5 }
}

test "a region is read from one, with or without commas" {
  expected = Region { sequence: "chr1", span: Span { start: 1000, end: 2000 } }
  expect Region.read(each("chr1:1001-2000", "chr1:1,001-2,000")) == expected
  expect "{expected}" == "chr1:1,001-2,000"
}

test "what isn't a region is refused" {
  text = each(
    "",
    "chr1",
    "chr1:5",
    ":1-2",
    "chr1:0-5",
    "chr1:6-5",
    "chr1:-1-5",
    "chr1:1-x",
    "chr1:1-9007199254740992",
    "chr1:1-99999999999999999999",
  )
  expect Region.read(text) is none
}

test "a region reads back as it's written" (span: Span) {
  region = Region { sequence: each("chr1", "scaffold:7-b"), span }
  expect Region.read("{region}") == region
}
