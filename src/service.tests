import web

// Returns the list that a server gives with these replies, or none if it's refused.
fn fetch(take replies: List<web.SendResult>) -> List<Int>? {
  service = Service("the server", "https://numbers.example")
  with Http = web.FakeHttp { replies } {
    service.list<Int>("/numbers?all=1") catch ServiceError(_) { none }
  }
}

test "an answer that says it's partial, or not ready yet, is refused" {
  expect fetch([web.reply(206, `{"items":[1]}`)]) is none
  expect fetch([web.reply(202, `{"items":[]}`)]) is none
}
