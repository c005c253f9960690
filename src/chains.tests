import ./blocks { Block }
import ./helpers { block, converted_track }

// Each chain of a feature at a:11-70, as its old stretch and any new one.
fn chained(blocks: List<Block>, max_join: Position) -> List<Text> {
  track = converted_track(blocks, [("g", "a:11-70", :forward)])
  chains_of(track.features[0], max_join).map(chain => {
    source = Region { sequence: "a", span: chain.source() }
    if chain.landing() is some(landing) { "{source} to {landing.region}" } else { "{source}" }
  })
}

test "joins chain, and the limit is on each gap and not on their sum" {
  blocks = [block("a:1-30", "b:1-30"), block("a:36-50", "b:36-50"), block("a:56-99", "b:56-99")]
  expect chained(blocks, each(5, (1 << 53) - 1)) == ["a:11-70 to b:11-70"]
  expect chained(blocks, each(0, 4)).size == 5
}

test "a deletion joins up to the limit, and so does an insertion" {
  (second, whole) = each(
    (block("a:36-70", "b:31-65"), "a:11-70 to b:11-65"),
    (block("a:31-70", "b:36-75"), "a:11-70 to b:11-75"),
  )
  blocks = [block("a:1-30", "b:1-30"), second]
  expect chained(blocks, 5) == [whole]
  expect chained(blocks, 4)[0] == "a:11-30 to b:11-30"
}

test "flipped pieces join only if the second lands before the first" {
  first = block("a:11-30", "b:41-60", true)
  expect chained([first, block("a:31-70", "b:1-40", true)], 99) == ["a:11-70 to b:1-60"]
  expect chained([first, block("a:31-70", "b:62-101", true)], 99).size == 2
}

test "pieces don't join if they overlap, swap, or differ in sequence or direction" {
  second = each(
    block("a:31-70", "b:70-109"),
    block("a:31-70", "b:10-49"),
    block("a:31-70", "c:72-111"),
    block("a:31-70", "b:72-111", true),
  )
  expect chained([block("a:11-30", "b:51-70"), second], 99).size == 2
}

test "nothing joins across a tie, or across a piece that went elsewhere" {
  middle = block("a:31-33", "c:1-3", score: each(1, 2))
  expect chained([block("a:1-100", "b:1-100"), middle], 99).size == 3
}

test "unmapped bases at either end stay in pieces of their own" {
  expect chained([block("a:13-30", "b:13-30"), block("a:34-68", "b:31-65")], 99)
    == ["a:11-12", "a:13-68 to b:13-65", "a:69-70"]
}
