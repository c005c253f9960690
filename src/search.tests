import ./helpers { block, region }

test "only the part of a block that lands in the view is asked for" {
  view = region("b:11-30")
  expect old_regions(view, [block("a:101-200", "b:1-100")], 0) == [region("a:111-130")]
  expect old_regions(view, [block("a:101-200", "b:1-100", true)], 0) == [region("a:171-190")]
  expect old_regions(view, [block("a:1-10", "b:1-10"), block("a:11-30", "c:11-30")], 0) == []
}

test "a gap is searched if it's no longer than the limit" {
  blocks = [block("a:61-70", "b:11-20"), block("a:1-10", "b:1-10")]
  expect old_regions(region("b:1-20"), blocks, 50) == [region("a:1-70")]
  expect old_regions(region("b:1-20"), blocks, 49) == [region("a:1-10"), region("a:61-70")]
}

test "regions of different sequences are never joined" {
  regions = [region("b:1-10"), region("a:11-20"), region("a:1-30")]
  expect merge(regions, 1000) == [region("a:1-30"), region("b:1-10")]
}

test "merged regions are in order and apart" (spans: List<(Bool, u8, u8)>) {
  regions = spans.map(((is_first, start, extra)) => {
    region("{if is_first { "a" } else { "b" }}:{Int(start) + 1}-{Int(start) + 1 + extra}")
  })

  merged = merge(regions, 0)
  for i in 1..merged.size {
    (left, right) = (merged[i - 1], merged[i])
    expect (left.sequence[..], left.span.end) < (right.sequence[..], right.span.start)
  }
}
