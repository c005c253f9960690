import time
import web

// Returns the list that a server gives with these replies, or none if it's refused.
fn fetch(take replies: List<web.SendResult>) -> List<Int>? {
  service = Service("the server", "https://numbers.example")
  with Http = web.FakeHttp { replies } {
    service.list<Int>("/numbers?all=1") catch ServiceError(_) { none }
  }
}

test "an answer that says it's partial, or not ready yet, is refused" {
  expect fetch([web.reply(206, `{"items":[1]}`)]) is none
  expect fetch([web.reply(202, `{"items":[]}`)]) is none
}

test "a list is accepted just if each of its pages comes with a 200" {
  status = u16(each(200..600))
  earlier_pages = List.filled(each(0, 1), web.reply(200, `{"items":[],"next":"p"}`))
  tries = List.filled(3, web.reply(status, `{"items":[1]}`))
  list = fetch(earlier_pages + tries)
  if status == 200 { expect list == [1] } else { expect list is none }
}

test "a call gets three tries if the server's trouble may pass" {
  trouble = web.reply(each(408, 500, 502, 503, 504))
  answer = web.reply(200, `{"items":[1]}`)
  expect fetch([trouble, trouble, answer]) == [1]
  expect fetch([trouble, trouble, trouble, answer]) is none
}

test "a page may have 16 MiB, and no more" {
  page = `{"items":[1]}`
  largest = page + " ".repeat((16 << 20) - page.size)
  expect fetch([web.reply(200, largest)]) == [1]
  expect fetch([web.reply(200, largest + " ")]) is none
}

test "a page that ends when its connection does is read, unless it was cut short" {
  page = `{"items":[1,23],"next":null}`
  size = each(0..=page.size)
  response = web.Response { status: 200, body: copy page.bytes[..size], maybe_truncated: true }
  list = fetch([:response(response)])
  if size == page.size { expect list == [1, 23] } else { expect list is none }
}

// ## Being told to wait

type Seconds = Int where 0 <= it <= 39

// The ways to say 429. Three in a row ask for less than two minutes in all.
type Refusal = bare | asking(Seconds) | unreadable | final | broken_off
type Refusals = List<Refusal> where it.size <= 3

fn Refusal.reply(self) -> web.SendResult {
  match self {
    :bare => web.reply(429)
    :asking(seconds) => web.reply(429, headers: [("retry-after", "{seconds}")])
    :unreadable => web.reply(429, headers: [("retry-after", "soon")])
    :final => web.reply(429, `{"error":"slow down"}`, [("x-should-retry", "false")])
    :broken_off => :truncated(429, :ended_early)
  }
}

fn Refusal.wait(self) -> Duration {
  if self is :asking(seconds) { 1s * max(seconds, 1) } else { 1s }
}

type Reply = page | last_page | down | down_for_a_second | missing

fn Reply.reply(self, at: Int) -> web.SendResult {
  match self {
    :page => web.reply(200, json.object().put("items", [at]).put("next", "token {at}").finish())
    :last_page => web.reply(200, json.object().put("items", [at]).finish())
    :down => web.reply(500)
    :down_for_a_second => web.reply(503, headers: [("retry-after", "1")])
    :missing => web.reply(404)
  }
}

fn timed_fetch(take replies: List<web.SendResult>) -> (List<Int>?, Duration) {
  started = Clock.monotonic()
  list = fetch(replies)
  (list, Clock.monotonic() - started)
}

test "429s among any other replies make no difference to the list" (
  steps: List<(Refusals, Reply)>,
) {
  var plain = List<web.SendResult>(), limited = List<web.SendResult>()
  for at, (refusals, reply) in steps + [([], :last_page)] {
    plain.push(reply.reply(at))
    limited.append(refusals.map(refusal => refusal.reply()) + [reply.reply(at)])
  }

  expect fetch(limited) == fetch(plain)
}

test "each 429 is waited out for as long as it asks, and at least a second" (refusals: Refusals) {
  (list, taken) = timed_fetch(refusals.map(refusal => refusal.reply()) + [Reply.last_page.reply(1)])
  expect list == [1] and taken.seconds() == refusals.sum(refusal => refusal.wait().seconds())
}

test "a 429 may ask for a wait until a date" {
  // A test begins just after 09:00 that day.
  refusal = web.reply(429, headers: [("retry-after", "Mon, 01 Mar 2027 09:01:30 GMT")])
  expect fetch([refusal, Reply.last_page.reply(1)]) == [1]
  expect time.format(Clock.now()).starts_with("2027-03-01T09:01:30")
}

test "a 429's wait is kept to even if its body breaks off" {
  headers = web.Headers.of([("retry-after", "5")])
  refusal = web.Response { status: 429, headers, truncated: true, end: :broke_off(:ended_early) }
  (list, taken) = timed_fetch([:response(refusal), Reply.last_page.reply(1)])
  expect list == [1] and taken.seconds() == 5
}

test "a 429 may ask for two minutes, and no more" {
  (wait, expected) = each<(Str, (List<Int>?, Int))>(
    ("120", ([1], 120)),
    ("121", (none, 0)),
    ("99999999999999999999", (none, 0)),
  )
  (list, taken) =
    timed_fetch([web.reply(429, headers: [("retry-after", wait)]), Reply.last_page.reply(1)])
  expect (list, taken.seconds()) == expected
}

test "a server may send nothing but 429 for two minutes, and any other answer starts them again" {
  refusals = List.filled(120, web.reply(429))
  before = refusals + [each(Reply.page, :down, :down_for_a_second).reply(1)]
  expect fetch(before + refusals + [Reply.last_page.reply(1)]) == [1]
  expect fetch(before + refusals + [web.reply(429), Reply.last_page.reply(1)]) is none
}

// ## Pages that report an error

// The page comes first or second, and a good one waits behind it in case it's asked for again.
fn expect_reported_error(page: Str) {
  earlier_pages = List.filled(each(0, 1), web.reply(200, `{"items":[2],"next":"p"}`))
  replies = earlier_pages + [web.reply(200, page), web.reply(200, `{"items":[1]}`)]
  var http = web.FakeHttp { replies }, complaint = ""
  with Http = edit http {
    _ = Service("the server", "https://numbers.example").list<Int>(
      "/numbers?all=1"
    ) catch ServiceError(e) {
      complaint = "{e.reason}"
    }
  }

  expect complaint.contains("the server reported an error")
  expect http.sent.size == earlier_pages.size + 1
}

test "a page is a failure just if its error isn't null" (sample: json.Sample) {
  value = sample.tree().json()
  page = `{"items":[1],"error":` + value + "}"
  if value == "null" {
    expect fetch([web.reply(200, page)]) == [1]
  } else {
    expect_reported_error(page)
  }
}

test "an error is reported even if it's empty or false, whatever else the page has or lacks" {
  value = each(`""`, "false", "0", "[]", `{}`, `"null"`)
  rest = each("", `,"items":[1]`, `,"items":null`, `,"items":["?"]`, `,"items":[],"next":"q"`)
  expect_reported_error(`{"error":` + value + rest + "}")
}

test "a null doesn't take back an error in the same page" {
  expect fetch([web.reply(200, `{"error":"oops","items":[1],"error":null}`)]) is none
}

test "only an error at the top of a page counts" {
  page = each(
    `{"items":[1],"about":{"error":1}}`,
    `{"items":[1],"errors":1}`,
    `{"items":[1],"error" : null }`,
  )
  expect fetch([web.reply(200, page)]) == [1]
}

// ## Pages that don't end

// Each page has a new token, and there's an empty one after them that has none.
fn fetch_pages(pages: [List<Int>]) -> List<Int>? {
  replies = List.filled_by(pages.size, at => {
    web.reply(200, json.object().put("items", pages[at]).put("next", "token {at}").finish())
  })

  fetch(replies + [web.reply(200, `{"items":[]}`)])
}

test "a server that keeps sending its first page, each time with a new token, is refused" {
  expect fetch_pages(List.filled(1100, [1, 2, 3])) is none
}

test "a server that goes on after it has run out of items is refused" (pages: List<List<Int>>) {
  // From then on it sends empty pages, or goes round the same ones again.
  again = each(pages + [[]], [[]])
  expect fetch_pages(pages + List.filled_by(1000, at => again[at % again.size])) is none
}

test "a list may have any number of pages, and 999 in a row with nothing new" {
  pages = List.filled_by(3000, at => if at % 1000 == 999 { [at] } else { List<Int>() })
  expect fetch_pages(pages) == [999, 1999, 2999]
}
