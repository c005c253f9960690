import web
import ./helpers { block, region }

fn ask(side: Side, place: Str) -> List<Block> {
  BlockServer { service: Service("the block server", "https://blocks.example") }.blocks(
    "v1",
    "v2",
    side,
    region(place),
  )
}

// A page with one block, which leads to b:21-30.
fn reply(start: Int, end: Int, strand: Str = "+") -> Text {
  from = Place { sequence: "a", start, end }
  to = Place { sequence: "b", start: 21, end: 30 }
  `{"items":[` + json.encode(Record { from, to, strand, score: 7 }) + "]}"
}

test "the question and the answer both count from one" {
  var http = web.FakeHttp { replies: [web.reply(200, reply(1, 10, "-"))] }
  with Http = edit http {
    expect ask(:to, "b:30-40") == [block("a:1-10", "b:21-30", true, 7)]
  }

  expect http.sent[0].url
    == "https://blocks.example/blocks?from=v1&to=v2&side=to&sequence=b&start=30&end=40"
}

test "an answer that makes no sense is refused" {
  (body, complaint) = each(
    (reply(0, 9), "can't run from 0 to 9"),
    (reply(10, 1), "can't run from 10 to 1"),
    (reply(1, 11), "changes length"),
    (reply(1, 10, "."), "strand"),
    (reply(101, 110), "outside the region"),
    (reply(1, 10).replace("score", "rank"), "score"),
  )
  with Http = web.FakeHttp { replies: [web.reply(200, body)] } {
    _ = ask(:from, "a:1-100") catch ServiceError(e) {
      expect "{e.reason}".contains(complaint)
      return
    }
  }

  expect false
}
