test "a tick is in the column of the base that it names" {
  expect Scale(Span { start: 0, end: 25 }, 80).ruler()
    == ("    5    10   15   20", "....|....|....|....|.....")
  expect Scale(Span { start: 1000, end: 2000 }, 40).ruler()
    == ("       1,200   1,400   1,600   1,800", ".......|.......|.......|.......|........")
}

test "a ruler that's too short for a round number names its first base" {
  expect Scale(Span { start: 1000, end: 1003 }, 80).ruler() == ("1,001", "|..")
}

test "any span has a ruler as wide as its figure" (span: Span, width: Width) {
  scale = Scale(span, width)
  expect scale.ruler().1.size == scale.columns()
}
