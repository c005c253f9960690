import web

// Returns the list that a server gives with these replies, or none if it's refused.
fn fetch(take replies: List<web.SendResult>) -> List<Int>? {
  service = Service("the server", "https://numbers.example")
  with Http = web.FakeHttp { replies } {
    service.list<Int>("/numbers?all=1") catch ServiceError(_) { none }
  }
}

test "an answer that says it's partial, or not ready yet, is refused" {
  expect fetch([web.reply(206, `{"items":[1]}`)]) is none
  expect fetch([web.reply(202, `{"items":[]}`)]) is none
}

test "a list is accepted just if each of its pages comes with a 200" {
  status = u16(each(200..600))
  earlier_pages = List.filled(each(0, 1), web.reply(200, `{"items":[],"next":"p"}`))
  tries = List.filled(3, web.reply(status, `{"items":[1]}`))
  list = fetch(earlier_pages + tries)
  if status == 200 { expect list == [1] } else { expect list is none }
}

test "a call gets three tries if the server's trouble may pass" {
  trouble = web.reply(each(408, 429, 500, 502, 503, 504))
  answer = web.reply(200, `{"items":[1]}`)
  expect fetch([trouble, trouble, answer]) == [1]
  expect fetch([trouble, trouble, trouble, answer]) is none
}

test "a page may have 16 MiB, and no more" {
  page = `{"items":[1]}`
  largest = page + " ".repeat((16 << 20) - page.size)
  expect fetch([web.reply(200, largest)]) == [1]
  expect fetch([web.reply(200, largest + " ")]) is none
}

test "a page that ends when its connection does is read, unless it was cut short" {
  page = `{"items":[1,23],"next":null}`
  size = each(0..=page.size)
  response = web.Response { status: 200, body: copy page.bytes[..size], maybe_truncated: true }
  list = fetch([:response(response)])
  if size == page.size { expect list == [1, 23] } else { expect list is none }
}

// ## Pages that report an error

// The page comes first or second, and a good one waits behind it in case it's asked for again.
fn expect_reported_error(page: Str) {
  earlier_pages = List.filled(each(0, 1), web.reply(200, `{"items":[2],"next":"p"}`))
  replies = earlier_pages + [web.reply(200, page), web.reply(200, `{"items":[1]}`)]
  var http = web.FakeHttp { replies }, complaint = ""
  with Http = edit http {
    _ = Service("the server", "https://numbers.example").list<Int>(
      "/numbers?all=1"
    ) catch ServiceError(e) {
      complaint = "{e.reason}"
    }
  }

  expect complaint.contains("the server reported an error")
  expect http.sent.size == earlier_pages.size + 1
}

test "a page is a failure just if its error isn't null" (sample: json.Sample) {
  value = sample.tree().json()
  page = `{"items":[1],"error":` + value + "}"
  if value == "null" {
    expect fetch([web.reply(200, page)]) == [1]
  } else {
    expect_reported_error(page)
  }
}

test "an error is reported even if it's empty or false, whatever else the page has or lacks" {
  value = each(`""`, "false", "0", "[]", `{}`, `"null"`)
  rest = each("", `,"items":[1]`, `,"items":null`, `,"items":["?"]`, `,"items":[],"next":"q"`)
  expect_reported_error(`{"error":` + value + rest + "}")
}

test "a null doesn't take back an error in the same page" {
  expect fetch([web.reply(200, `{"error":"oops","items":[1],"error":null}`)]) is none
}

test "only an error at the top of a page counts" {
  page = each(
    `{"items":[1],"about":{"error":1}}`,
    `{"items":[1],"errors":1}`,
    `{"items":[1],"error" : null }`,
  )
  expect fetch([web.reply(200, page)]) == [1]
}

// ## Pages that don't end

// Each page has a new token, and there's an empty one after them that has none.
fn fetch_pages(pages: [List<Int>]) -> List<Int>? {
  replies = List.filled_by(pages.size, at => {
    web.reply(200, json.object().put("items", pages[at]).put("next", "token {at}").finish())
  })

  fetch(replies + [web.reply(200, `{"items":[]}`)])
}

test "a server that keeps sending its first page, each time with a new token, is refused" {
  expect fetch_pages(List.filled(1100, [1, 2, 3])) is none
}

test "a server that goes on after it has run out of items is refused" (pages: List<List<Int>>) {
  // From then on it sends empty pages, or goes round the same ones again.
  again = each(pages + [[]], [[]])
  expect fetch_pages(pages + List.filled_by(1000, at => again[at % again.size])) is none
}

test "a list may have any number of pages, and 999 in a row with nothing new" {
  pages = List.filled_by(3000, at => if at % 1000 == 999 { [at] } else { List<Int>() })
  expect fetch_pages(pages) == [999, 1999, 2999]
}
