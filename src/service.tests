import web

// Returns the list that a server gives with these replies, or none if it's refused.
fn fetch(take replies: List<web.SendResult>) -> List<Int>? {
  service = Service("the server", "https://numbers.example")
  with Http = web.FakeHttp { replies } {
    service.list<Int>("/numbers?all=1") catch ServiceError(_) { none }
  }
}

test "an answer that says it's partial, or not ready yet, is refused" {
  expect fetch([web.reply(206, `{"items":[1]}`)]) is none
  expect fetch([web.reply(202, `{"items":[]}`)]) is none
}

test "a list is accepted just if each of its pages comes with a 200" {
  status = u16(each(200..600))
  earlier_pages = List.filled(each(0, 1), web.reply(200, `{"items":[],"next":"p"}`))
  tries = List.filled(3, web.reply(status, `{"items":[1]}`))
  list = fetch(earlier_pages + tries)
  if status == 200 { expect list == [1] } else { expect list is none }
}

// ## Pages that don't end

fn page_of(items: [Int], number: Int) -> web.SendResult {
  web.reply(200, json.object().put("items", copy items).put("next", "token {number}").finish())
}

// The server has a new token for every page, and goes on for longer than anyone should listen.
fn expect_to_give_up(items_on: fn(Int) -> List<Int>) {
  pages = List.filled_by(1100, number => page_of(items_on(number), number))
  expect fetch(pages + [web.reply(200, `{"items":[]}`)]) is none
}

test "a server that keeps sending its first page, each time with a new token, is refused" {
  expect_to_give_up(_ => [1, 2, 3])
}
