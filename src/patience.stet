// Waits out a server's rate limit. Any other trouble is left to the HTTP client's own retries.
import tasks
import web { Http }

const max_tries = 3
const shortest_wait = 1s

// How long a server may answer nothing but 429, and the longest wait that it may ask for.
pub const limit = 2m

// Makes a call that only reads. The result is a 429 only if the server has been given up on.
pub fn send(server: Str, take api: web.Client, path: Url, call: web.Request) -> web.SendResult {
  var client = api, tries = Tries { server }
  loop {
    client.retry = web.Retry {
      max_attempts: max_tries - tries.used,
      statuses: [408, 500, 502, 503, 504],
    }

    sent = with Http = edit tries { client.send(path, call) }
    if sent.status() != 429 { return sent }

    wait = max(tries.wait_asked_for, shortest_wait)
    if wait > limit { return sent }

    // A 429 can overtake a good answer to another call, so hear those out before giving up.
    _ = try_ended.wait_until(forever, () => not Standings.of(server).is_in_doubt())
    if Standings.of(server).is_overdue { return sent }
    if tasks.sleep(wait) is not :woke { return :canceled(none) }
  }
}

// How a server has been answering. All of its calls share this, since one may be unlucky for a long
// time while the others are answered.
type Standing {
  tries_under_way: Int = 0,
  refusing_since: MonotonicTime? = none,  // the first 429 since any other answer
  is_overdue: Bool = false,               // the latest 429 came at least `limit` after that one
}

fn Standing.is_in_doubt(self) -> Bool { @is_overdue and @tries_under_way > 0 }

type Ledger { servers: Map<Text, Standing> = Map() }

shared port Standings = Ledger { of, begin_try, end_try }

default Standings = Ledger {}

const try_ended = tasks.Notify.new()

fn Ledger.of(self, server: Str) -> Standing { @servers.get(server) else Standing {} }

fn Ledger.begin_try(edit self, server: Str) {
  @servers.get_or_insert(server, Standing {}).tries_under_way += 1
}

// `status` is none if the server didn't answer.
fn Ledger.end_try(edit self, server: Str, status: u16?, now: MonotonicTime) {
  edit standing = @servers[server]
  standing.tries_under_way -= 1
  if status is some(code) {
    standing.refusing_since = if code == 429 { standing.refusing_since else now } else { none }
    standing.is_overdue = standing.refusing_since is some(start) and now - start >= limit
  }

  try_ended.wake_all()
}

// Watches one call's tries go by, since the client only tells of the last, and drops its headers if
// its body broke off. A 429 doesn't use up a try.
type Tries { server: Text, used: Int = 0, wait_asked_for: Duration = 0s }

Tries is Http {
  fn send(edit self, url: Url, via: web.Route, request: web.Request) -> Http.send {
    Standings.begin_try(@server)
    answer = Http.send(url, via, request)
    status = if answer is :ok(sent) { sent.status() } else { none }
    Standings.end_try(@server, status, Clock.monotonic())
    if status != 429 { @used += 1 }
    @wait_asked_for = retry_after(answer) else 0s
    answer
  }

  forward send_listed,
    send_public,
    count_try,
    new_call,
    read,
    write,
    finish,
    close,
    socket_headers,
    accept_socket,
    run_socket,
    receive,
    send_message,
    unsent_bytes,
    wait_until_sent,
    close_socket,
    wait_to_retry
}

fn retry_after(answer: Http.send) -> Duration? {
  :ok(:response(response)) = answer else return none
  response.retry_after(Clock.now())
}
