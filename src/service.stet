// What the two servers have in common: they answer a GET with a list, a page at a time.
import error
import json { Json }
import web
import ./refusal_timer { RefusalTimer }
import ./retries { RateLimited }

// `name` is what errors call the server.
pub type Service { name: LogLine, api: web.Client, timer: RefusalTimer }

// The server didn't answer, or its answer can't be trusted.
pub data ServiceError { reason: LogLine }

pub fn ServiceError.new(take reason: LogLine) -> ServiceError { ServiceError { reason } }

pub fn Service.new(take name: LogLine, url: Url) -> Service {
  Service { name, api: web.Client { site: web.site(url), timeout: 30s }, timer: RefusalTimer() }
}

data Page<T> { items: List<T>, next: Text? }

Page<T: Json> is Json

// This is read before the rest of a page, since one that reports an error may have any items, or
// none.
data Outcome is Json { error: json.RawJson? }

// A server may send empty pages as it scans a sparse stretch, but not this many in a row.
const max_idle_pages = 1000

// Returns the items of every page, each once, or fails. `path` must already have a query.
pub fn Service.list<T: Json + Owned + Key>(self, path: Url) -> List<T> {
  claim if succeeds { Service.page never failed }

  var items = Set<T>(), tokens = Set<Text>(), idle_pages = 0
  var page = @page<T>(path)
  loop {
    Page { items: more, next } = take page
    idle_pages += 1
    for item in take more {
      if items.put(item) { idle_pages = 0 }
    }

    token = next else return items.into_list()
    if not tokens.add(token) { fail ServiceError("{@name}'s pages go round in a circle") }
    if idle_pages == max_idle_pages {
      fail ServiceError("{@name} sent {max_idle_pages} pages in a row with nothing new")
    }

    page = @page<T>("{path}&page={token}")
  }
}

fn Service.page<T: Json + Owned>(self, path: Url) -> Page<T> {
  claim if succeeds {
    last web.Client.send returned :response(response) and response.status == 200
  }

  // A body that ends when its connection does is safe to read, as half of a page isn't valid JSON.
  call = web.Request {
    headers: [("accept", "application/json")],
    decompress: true,
    allow_close_delimited: true,
  }

  sent = retries.send(copy @api, @timer, path, call) catch RateLimited { limit } {
    fail ServiceError("{@name} responded with 429, and the wait would be over {limit}")
  }

  {
    response = sent.require_success(call)

    // The other 2xx statuses include "partial content" and "not ready yet".
    if response.status != 200 {
      fail ServiceError(
        "{@name} responded with {response.status}, and only a 200 is a whole answer"
      )
    }

    if response.parse_json<Outcome>().error is some(reason) and reason.text() != "null" {
      message = reason.decode<Text>() catch _ { reason.json() }
      fail ServiceError("{@name} reported an error: {message}")
    }

    response.parse_json<Page<T>>()
  } catch error.Error(e) {
    fail ServiceError("the call to {@name} failed: {e}")
  }
}
