// What the two servers have in common: they answer a GET with a list, a page at a time.
import error
import json { Json }
import web

pub type Service { name: LogLine, api: web.Client }

// The server didn't answer, or its answer can't be trusted.
pub data ServiceError { reason: LogLine }

pub fn ServiceError.new(take reason: LogLine) -> ServiceError { ServiceError { reason } }

// Every call only reads, so one that fails can be made again.
pub fn Service.new(take name: LogLine, url: Url) -> Service {
  retry = web.Retry { max_attempts: 3 }
  Service { name, api: web.Client { site: web.site(url), timeout: 30s, retry } }
}

data Page<T> { items: List<T>, next: Text? }

Page<T: Json> is Json

// Returns the items of every page, or fails. `path` must already have a query.
pub fn Service.list<T: Json + Owned>(self, path: Url) -> List<T> {
  claim if succeeds { Service.page never failed }

  var items = List<T>(), tokens = Set<Text>()
  var page = @page<T>(path)
  loop {
    Page { items: more, next } = take page
    items.append(more)
    token = next else return items
    if not tokens.add(token) { fail ServiceError("{@name}'s pages go round in a circle") }
    page = @page<T>("{path}&page={token}")
  }
}

fn Service.page<T: Json + Owned>(self, path: Url) -> Page<T> {
  claim if succeeds { web.Client.request never failed }

  // A body that ends when its connection does is safe to read, as half of a page isn't valid JSON.
  call = web.Request {
    headers: [("accept", "application/json")],
    decompress: true,
    allow_close_delimited: true,
  }

  {
    response = @api.request(path, call)

    // The other 2xx statuses include "partial content" and "not ready yet".
    if response.status != 200 {
      fail ServiceError(
        "{@name} responded with {response.status}, and only a 200 is a whole answer"
      )
    }

    response.parse_json<Page<T>>()
  } catch error.Error(e) {
    fail ServiceError("the call to {@name} failed: {e}")
  }
}
