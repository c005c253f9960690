import web
import ./helpers { region }

fn ask() -> List<Feature> {
  server = FeatureServer { service: Service("the feature server", "https://features.example") }
  server.features("v1", "genes & more", region("a:1-100"))
}

fn page(start: Int, end: Int, strand: Str = "+", next: Str = "null") -> Text {
  item = json.encode(Record { id: "g", sequence: "a", start, end, strand })
  `{"items":[` + item + `],"next":` + next + "}"
}

test "the question and the answer both count from zero, and every page is read" {
  replies = [web.reply(200, page(0, 1, next: `"p 2"`)), web.reply(200, page(99, 150, "-"))]
  var http = web.FakeHttp { replies }
  with Http = edit http {
    expect ask() == [
      Feature { id: "g", region: region("a:1-1"), strand: :forward },
      Feature { id: "g", region: region("a:100-150"), strand: :backward },
    ]
  }

  query = "/features?edition=v1&track=genes%20%26%20more&sequence=a&start=0&end=100"
  expect http.sent[0].url == "https://features.example{query}"
  expect http.sent[1].url == "https://features.example{query}&page=p%202"
}

test "an answer that makes no sense is refused" {
  (body, complaint) = each(
    (page(5, 5), "can't run from 5 to 5"),
    (page(-1, 5), "can't run from -1 to 5"),
    (page(0, 1 << 53), "can't run from 0"),
    (page(100, 105), "outside the region"),
    (page(0, 5, "up"), "strand"),
    (page(0, 5).replace(`"a"`, `""`), "no name"),
    (page(0, 5, next: `"again"`), "circle"),
    ("\{\}", "items"),
  )
  with Http = web.FakeHttp { replies: [web.reply(200, body), web.reply(200, body)] } {
    _ = ask() catch ServiceError(e) {
      expect "{e.reason}".contains(complaint)
      return
    }
  }

  expect false
}
