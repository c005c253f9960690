import web

// Returns the list that a server gives with these replies, or none if it's refused.
fn fetch(take replies: List<web.SendResult>) -> List<Int>? {
  service = Service("the server", "https://numbers.example")
  with Http = web.FakeHttp { replies } {
    service.list<Int>("/numbers?all=1") catch ServiceError(_) { none }
  }
}

test "an answer that says it's partial, or not ready yet, is refused" {
  expect fetch([web.reply(206, `{"items":[1]}`)]) is none
  expect fetch([web.reply(202, `{"items":[]}`)]) is none
}

test "a list is accepted just if each of its pages comes with a 200" {
  status = u16(each(200..600))
  earlier_pages = List.filled(each(0, 1), web.reply(200, `{"items":[],"next":"p"}`))
  tries = List.filled(3, web.reply(status, `{"items":[1]}`))
  list = fetch(earlier_pages + tries)
  if status == 200 { expect list == [1] } else { expect list is none }
}
