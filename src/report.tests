import ./blocks { Block }
import ./helpers { block, converted_track, region }

fn report_on(blocks: List<Block>, features: [(Str, Str, Strand)], max_join: Position = 0) -> Text {
  describe(converted_track(blocks, features), region("b:1-100"), max_join).join("\n")
}

test "a feature that's drawn whole is only counted" {
  expect report_on([block("a:1-10", "b:1-10", true)], [("g", "a:3-3", :forward)]) == """
    genes@v1: 1 feature, 1 base = 1 mapped + 0 unmapped
      searched a:1-10
    """
}

test "each piece is listed with its length and what became of it" {
  blocks = [block("a:1-30", "b:1-30", true), block("a:21-30", "c:1-10")]
  expect report_on(blocks, [("g", "a:11-1030", :forward)]) == """
    genes@v1: 1 feature, 1,020 bases = 10 mapped + 1,010 unmapped
      searched a:1-30
      searched a:21-30

      g a:11-1,030 (+): 1,020 bases = 10 mapped + 1,010 unmapped
        1/3  a:11-20        10  to b:11-20 (-), flipped
        2/3  a:21-30        10  unmapped: 2 equally good destinations
                                  b:1-10 (-), flipped
                                  c:1-10 (+), outside the figure
        3/3  a:31-1,030  1,000  unmapped: no block covers it
    """
}

test "a joined piece has one row, and its gaps go from the low end of the old edition" {
  blocks = [
    block("a:1-1000", "b:4001-5000", true),
    block("a:2001-2010", "b:2001-2010", true),
    block("a:2012-2020", "b:1992-2000", true),
  ]
  expect report_on(blocks, [("g", "a:1-2030", :backward)], 2000).ends_with("""
      g a:1-2,030 (-): 2,030 bases = 1,019 mapped + 1,011 unmapped
        1/2  a:1-2,020      2,020  to b:1,992-5,000 (+), flipped, outside the figure, joined: 2,020 - 1,001 lost + 1,990 gained = 3,009
                                     lost a:1,001-2,000
                                     gained b:2,011-4,000
                                     lost a:2,011-2,011
        2/2  a:2,021-2,030     10  unmapped: no block covers it
    """)
}

test "a feature that went somewhere else is listed" {
  expect report_on([block("a:1-10", "b:101-110")], [("g", "a:1-10", :backward)])
    .ends_with("1/1  a:1-10  10  to b:101-110 (-), outside the figure")
}

test "the tally counts features that are outside the figure too" {
  blocks = [block("a:1-10", "c:1-10"), block("a:12-20", "c:11-19"), block("a:31-40", "c:21-30")]
  features: List<(Str, Str, Strand)> = [
    ("joined", "a:1-20", :forward),
    ("split", "a:1-40", :forward),
    ("overhanging", "a:35-45", :forward),
    ("dropped", "a:21-30", :forward),
  ]
  intact = List.filled(1000, ("g"[..], "a:1-10"[..], Strand.forward))
  expect report_on(blocks, features + intact, 5).lines()[1]
    == "  1,000 intact, 1 joined, 2 split, 1 unplaced"
}

test "a track with no features has a tally" {
  expect report_on([], [], 1) == """
    genes@v1: 0 features, 0 bases = 0 mapped + 0 unmapped
      0 intact, 0 joined, 0 split, 0 unplaced
      nothing searched: no block leads into the figure
    """
}

test "a view that no block leads into says so" {
  expect report_on([], []).ends_with("nothing searched: no block leads into the figure")
}

test "a total may be larger than an Int" {
  features = List.filled(2000, ("g"[..], "a:1-9000000000000000"[..], Strand.forward))
  expect report_on([], features).contains("18,000,000,000,000,000,000 bases = 0 mapped")
}
