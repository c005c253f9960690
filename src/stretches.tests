import ./helpers { block, region }

// Each stretch of a:1-100, as its first base, its last base and how many best moves it has.
fn outline(blocks: [Block]) -> List<(Int, Int, Int)> {
  whole = region("a:1-100")
  settle(whole.sequence, whole.span, blocks, [whole]).map(stretch => {
    (Int(stretch.span.first()), Int(stretch.span.last()), Int(stretch.moves.size))
  })
}

test "bases that no block covers have no move" {
  expect outline([]) == [(1, 100, 0)]
  expect outline([block("other:1-100", "b:1-100")]) == [(1, 100, 0)]
  expect outline([block("a:11-20", "b:1-10")]) == [(1, 10, 0), (11, 20, 1), (21, 100, 0)]
}

test "equal scores tie only where the blocks overlap" {
  expect outline([block("a:41-100", "c:1-60"), block("a:1-60", "b:1-60")])
    == [(1, 40, 1), (41, 60, 2), (61, 100, 1)]
}

test "the same place in two directions is a tie" {
  expect outline([block("a:1-100", "b:1-100"), block("a:1-100", "b:1-100", true)]) == [(1, 100, 2)]
}

test "worse blocks neither tie nor split" {
  worse = [block("a:31-40", "c:1-10", score: 8), block("a:31-40", "d:1-10", score: 8)]
  expect outline([worse[0], block("a:1-100", "b:1-100", score: 9), worse[1]]) == [(1, 100, 1)]
}

test "blocks that agree neither tie nor split, whether they repeat, overlap or touch" {
  second = each(block("a:38-100", "b:38-100"), block("a:20-100", "b:20-100"))
  expect outline([block("a:1-37", "b:1-37"), second, second]) == [(1, 100, 1)]
}

test "a tie's moves don't take their order from a distant tie between the same moves" {
  blocks = [block("a:1-10", "c:1-10"), block("a:1-100", "d:1-100"), block("a:11-100", "c:11-100")]
  settled = settle("a", region("a:1-100").span, blocks, [region("a:1-5"), region("a:61-65")])
  orders = settled.map(stretch => stretch.moves.keys().map(move => move.sequence[..]).join(" "))
  expect orders.filter(order => not order.is_empty()) == ["c d", "d c"]
}
