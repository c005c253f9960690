import ./helpers { block, region }

test "a stretch that moved keeps its direction" {
  landing = block("a:101-200", "b:1001-1100").move().apply(region("a:101-110").span)
  expect landing.region == region("b:1001-1010")
  expect landing.strand(:forward) == :forward
}

test "the start of a flipped stretch lands at the far end, pointing the other way" {
  landing = block("a:101-200", "b:1001-1100", true).move().apply(region("a:101-110").span)
  expect landing.region == region("b:1091-1100")
  expect landing.strand(:forward) == :backward
  expect landing.strand(:backward) == :forward
  expect landing.strand(:unknown) == :unknown
}

test "two cuts of one alignment make the same move" {
  expect block("a:1-10", "b:21-30").move() == block("a:6-20", "b:26-40").move()
  expect block("a:1-10", "b:21-30", true).move() == block("a:6-20", "b:11-25", true).move()
  expect block("a:1-1", "b:1-1").move() != block("a:1-1", "b:1-1", true).move()
}

test "a flip works at the largest position" {
  last = "a:9007199254740991-9007199254740991"
  whole = block("a:1-9007199254740991", "a:1-9007199254740991", true)
  expect whole.move().apply(region(last).span).region == region("a:1-1")
  expect whole.inverse().move().apply(region("a:1-1").span).region == region(last)
}
