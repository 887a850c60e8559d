// The workers, which take items off the board as they come due and retry them.
import logging
import tasks
import ./attempts { Halt, attempt, save_and_release }
import ./board { Work }
import ./item_log { log_status }
import ./items { Item }
import ./journal { Journal }
import ./log_queue
import ./pause { Pause }
import ./processor { Processor }
import ./rate_limit { RateLimit }
import ./schedule { Policy }

// A sleep doesn't notice the date being set, so a worker looks at the clock at least this often.
const longest_sleep = 1m

type Turn =
  | attempt(in_flight: Item, as_due: Item)  // Room under the rate is reserved for its call.
  | expired(Item)                           // It's still held.
  | postponed(Item)
  | wait(Duration)
  | stop

// Whether this is when the board's earliest item is due, any pause is over and the rate has room.
spec fn is_next_start(start: Moment, now: Moment) -> Bool {
  last Work.next_due() returned some(due_at)
    and last Pause.resumes_at() returned resumes_at
    and last RateLimit.time_until_room(_) returned delay
    and start == max(max(due_at, resumes_at), now + delay)
}

// Claims an item if one is due, and counts its attempt, postpones it or gives it up, in one step.
fn take_turn(policy: Policy, now: Moment, until: Moment) -> Turn {
  // An attempt starts only once its item is due, and not in a window, in a pause or after the run.
  claim if result is :attempt(in_flight, as_due) {
    last Work.hold_due(_, _) returned some(taken)
      and taken == as_due
      and as_due.due_at() is some(due_at)
      and due_at <= now < until
      and not policy.blackouts.covers(now)
      and in_flight.status is :in_flight
      and (in_flight.id, in_flight.attempts, in_flight.cap)
        == (as_due.id, as_due.attempts + 1, as_due.cap)
      and in_flight.open_attempt == (as_due.open_attempt else in_flight.attempts)
      and not as_due.is_key_too_old(policy, now)
      and if as_due.open_attempt is none {
        in_flight.open_since == now
      } else {
        in_flight.open_since == as_due.open_since
      }
  }

  // An item expires if and only if its key is too old, and it keeps its count and its key.
  claim every Work.hold_due(_, _) returned taken {
    if taken is some(as_due) {
      (result is :expired(_)) == as_due.is_key_too_old(policy, now)
    }
  }

  claim if result is :expired(item) {
    last Work.hold_due(_, _) returned some(as_due)
      and item.status == :given_up(:key_too_old)
      and (item.id, item.attempts, item.open_attempt)
        == (as_due.id, as_due.attempts, as_due.open_attempt)
  }

  claim before Work.hold_due(_, _) {
    any start: Moment { is_next_start(start, now) and start <= now }
  }

  // A worker waits just until the next start, and stops only if there's none in the run's time.
  claim match result {
    :wait(time) => time > 0s and is_next_start(now + time, now)
    :stop => Work.next_due() returned none
      or any start: Moment { is_next_start(start, now) and start >= until }
    :attempt(_, _) | :expired(_) | :postponed(_) => true
  }

  // An item that's taken is either the caller's to see to, or back on the board.
  claim Work.hold_due.calls.size <= 1
  claim every Work.hold_due(_, _) returned taken {
    if taken is some(as_due) {
      result is :attempt(_, _) | :expired(_)
        or (result is :postponed(item) and item.id == as_due.id)
    }
  }

  claim if result is :postponed(item) {
    Work.release(item) called
  } else {
    Work.release never called
  }

  // Each attempt has room under the rate, and nothing else takes any.
  claim RateLimit.reserve.calls.size == Int(result is :attempt(_, _))
  claim before RateLimit.reserve(at) {
    last Clock.monotonic() returned at and last RateLimit.time_until_room(at) returned 0s
  }

  atomic Work {
    // A worker that still holds an item will see to its next attempt, so this one can stop.
    due_at = Work.next_due() else return :stop
    steady_now = Clock.monotonic()  // Setting the date mustn't make room for more calls.
    start = max(max(due_at, Pause.resumes_at()), now + RateLimit.time_until_room(steady_now))
    if start >= until { return :stop }
    if start > now { return :wait(start - now) }

    // An item that isn't a suspect shows whether it's the processor that's failing. Otherwise a row
    // of bad items would look like an outage, and hold up all that are behind them.
    as_due =
      Work.hold_due(now, suspects_last: Pause.is_failing()) else panic("the earliest item is due")
    var item = as_due
    if item.expire(policy, now) { return :expired(item) }
    if item.postpone(policy, now) {
      Work.release(item)
      return :postponed(item)
    }

    RateLimit.reserve(steady_now)
    item.begin_attempt(now)
    :attempt(item, as_due)
  }
}

fn work(policy: Policy, until: Moment) {
  // A turn is taken at the time that the clock has just given, and only a turn starts an attempt.
  claim before take_turn(used, now, end) {
    used == policy and end == until and last Clock.now() returned time and time == now
  } except [Processor.retry]

  claim before attempt(in_flight, as_due, used) {
    used == policy
      and last take_turn returned :attempt(begun, taken)
      and (begun, taken) == (in_flight, as_due)
  }

  while log_queue.wait_for_room() {
    if not Journal.is_in_place() { fail Halt.state_moved }
    match take_turn(policy, Clock.now(), until) {
      // Canceling a call would use up an attempt and lose its answer.
      :attempt(in_flight, as_due) =>
        tasks.uncanceled(forever, () => attempt(in_flight, as_due, policy))
      :expired(item) => tasks.uncanceled(forever, () => save_and_release(item))
      :postponed(item) => log_status(item)
      :wait(time) => _ = tasks.sleep(min(time, longest_sleep))
      :stop => return
    }
  }
}

// Returns once nothing more can start before `until`, or the task is canceled. Attempts that are
// in flight are finished first.
pub fn run(workers: Int, policy: Policy, until: Moment) {
  claim before work(used, end) { (used, end) == (policy, until) }

  tasks.each_index(workers, worker => {
    with Log = logging.ExtraFields { numbers: [("worker", worker + 1)] } { work(policy, until) }
  })
}
