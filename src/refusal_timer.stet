// Times how long a server has answered nothing but 429. All of a server's calls share one timer,
// since one call may be unlucky for a long time while the others are answered.
import tasks

// How long a server may answer nothing but 429.
pub const limit = 2m

// Calls run in separate tasks, and tasks can only share state through a port. So a timer is just a
// key to its state in the `Timers` port. Calls also wait on that key, for a try to end.
pub type RefusalTimer { key: tasks.Notify }

pub fn RefusalTimer.new() -> RefusalTimer { RefusalTimer { key: tasks.Notify.new() } }

pub fn RefusalTimer.begin_try(self) { Timers.begin_try(@key) }

// `status` is none if the server didn't answer.
pub fn RefusalTimer.end_try(self, status: u16?) { Timers.end_try(@key, status, Clock.monotonic()) }

// Whether it's time to give up on the server. A 429 can overtake a good answer to another call, so
// before this says yes, it waits for the tries that are under way.
pub fn RefusalTimer.has_run_out(self) -> Bool {
  _ = @key.wait_until(forever, () => not Timers.state(@key).is_in_doubt())
  Timers.state(@key).is_overdue
}

// ## The state behind the timers

type TimerState {
  tries_under_way: Int = 0,
  refusing_since: MonotonicTime? = none,  // the first 429 since any other answer
  is_overdue: Bool = false,               // the latest 429 came at least `limit` after that one
}

fn TimerState.is_in_doubt(self) -> Bool { @is_overdue and @tries_under_way > 0 }

type TimerStates { by_key: Map<tasks.Notify, TimerState> = Map() }

shared port Timers = TimerStates { state, begin_try, end_try }

default Timers = TimerStates {}

fn TimerStates.state(self, key: tasks.Notify) -> TimerState { @by_key.get(key) else TimerState {} }

fn TimerStates.begin_try(edit self, key: tasks.Notify) {
  @by_key.get_or_insert(key, TimerState {}).tries_under_way += 1
}

fn TimerStates.end_try(edit self, key: tasks.Notify, status: u16?, now: MonotonicTime) {
  edit state = @by_key[key]
  state.tries_under_way -= 1
  if status is some(code) {
    state.refusing_since = if code == 429 { state.refusing_since else now } else { none }
    state.is_overdue = state.refusing_since is some(start) and now - start >= limit
  }

  key.wake_all()
}
