// Decides when a call is sent again. There are two rules.
// - A call has three tries for trouble that may pass. The HTTP client makes those, with the count
//   and the statuses that are set here.
// - A 429 doesn't use up a try. The client would count it, so it's left out of those statuses, and
//   `send` waits it out and starts the client again. refusal_timer.stet says when to stop.
import tasks
import web { Http }
import ./refusal_timer { RefusalTimer }

const max_tries = 3
const passing_trouble: List<u16> = [408, 500, 502, 503, 504]

// The least wait after a 429.
const shortest_wait = 1s

// The server has answered nothing but 429 for `limit`, or asked for a longer wait than that.
pub data RateLimited { limit: Duration }

// Makes a call that only reads, and returns the result of its last try, which is never a 429.
// `timer` is the one for the call's server.
pub fn send(
  take api: web.Client,
  timer: RefusalTimer,
  path: Url,
  call: web.Request,
) -> web.SendResult {
  var client = api, watcher = TryWatcher { timer }
  loop {
    client.retry = web.Retry {
      max_attempts: max_tries - watcher.tries_used,
      statuses: passing_trouble,
    }

    sent = with Http = edit watcher { client.send(path, call) }
    if sent.status() != 429 { return sent }

    wait = max(watcher.wait_asked_for, shortest_wait)
    if wait > refusal_timer.limit or timer.has_run_out() {
      fail RateLimited { limit: refusal_timer.limit }
    }

    if tasks.sleep(wait) is not :woke { return :canceled(none) }
  }
}

// Stands between the client and the network, to see each of one call's tries. The client only tells
// of the last, and drops its headers if its body broke off.
type TryWatcher { timer: RefusalTimer, tries_used: Int = 0, wait_asked_for: Duration = 0s }

TryWatcher is Http {
  fn send(edit self, url: Url, via: web.Route, request: web.Request) -> Http.send {
    @timer.begin_try()
    answer = Http.send(url, via, request)
    status = if answer is :ok(sent) { sent.status() } else { none }
    @timer.end_try(status)
    if status != 429 { @tries_used += 1 }
    @wait_asked_for = retry_after(answer) else 0s
    answer
  }

  forward send_listed,
    send_public,
    count_try,
    new_call,
    read,
    write,
    finish,
    close,
    socket_headers,
    accept_socket,
    run_socket,
    receive,
    send_message,
    unsent_bytes,
    wait_until_sent,
    close_socket,
    wait_to_retry
}

fn retry_after(answer: Http.send) -> Duration? {
  :ok(:response(response)) = answer else return none
  response.retry_after(Clock.now())
}
