// The workers, which take items off the board as they come due and retry them.
import logging
import tasks
import ./board { Work }
import ./item_log { log_item, log_status }
import ./items { Item, Outcome }
import ./journal { Journal }
import ./log_queue
import ./pause { Pause }
import ./processor { Processor }
import ./rate_limit { RateLimit }
import ./schedule { Policy, random_jitter }

pub data NotRecorded { reason: Text }

// A sleep doesn't notice the date being set, so a worker looks at the clock at least this often.
const longest_sleep = 1m

// An attempt has the item as it is in flight, and as it was on the board, and room is reserved for
// its call. An item that has expired is still held.
type Turn = attempt(Item, Item) | expired(Item) | postponed(Item) | wait(Duration) | stop

// Whether this is when the board's earliest item is due, any pause is over and the rate has room.
spec fn is_next_start(start: Moment, now: Moment) -> Bool {
  last Work.next_due() returned some(due_at)
    and last Pause.resumes_at() returned resumes_at
    and last RateLimit.time_until_room(_) returned delay
    and start == max(max(due_at, resumes_at), now + delay)
}

// Claims an item if one is due, and counts its attempt, postpones it or gives it up, in one step.
fn take_turn(policy: Policy, now: Moment, until: Moment) -> Turn {
  // An attempt starts only once its item is due, and not in a window, in a pause or after the run.
  claim if result is :attempt(item, held) {
    last Work.hold_due(_, _) returned some(taken)
      and taken == held
      and held.due_at() is some(due_at)
      and due_at <= now < until
      and not policy.blackouts.covers(now)
      and item.status is :in_flight
      and (item.id, item.attempts, item.cap) == (held.id, held.attempts + 1, held.cap)
      and item.open_attempt == (held.open_attempt else item.attempts)
      and not held.is_key_too_old(policy, now)
      and if held.open_attempt is none {
        item.open_since == now
      } else {
        item.open_since == held.open_since
      }
  }

  // An item expires if and only if its key is too old, and it keeps its count and its key.
  claim every Work.hold_due(_, _) returned taken {
    if taken is some(held) { (result is :expired(_)) == held.is_key_too_old(policy, now) }
  }

  claim if result is :expired(item) {
    last Work.hold_due(_, _) returned some(held)
      and item.status == :given_up(:key_too_old)
      and (item.id, item.attempts, item.open_attempt) == (held.id, held.attempts, held.open_attempt)
  }

  claim before Work.hold_due(_, _) {
    any start: Moment { is_next_start(start, now) and start <= now }
  }

  // A worker waits just until the next start, and stops only if there's none in the run's time.
  claim match result {
    :wait(time) => time > 0s and is_next_start(now + time, now)
    :stop => Work.next_due() returned none
      or any start: Moment { is_next_start(start, now) and start >= until }
    :attempt(_, _) | :expired(_) | :postponed(_) => true
  }

  // An item that's taken is either the caller's to see to, or back on the board.
  claim Work.hold_due.calls.size <= 1
  claim every Work.hold_due(_, _) returned taken {
    if taken is some(held) {
      result is :attempt(_, _) | :expired(_) or (result is :postponed(item) and item.id == held.id)
    }
  }

  claim if result is :postponed(item) {
    Work.release(item) called
  } else {
    Work.release never called
  }

  // Each attempt has room under the rate, and nothing else takes any.
  claim RateLimit.reserve.calls.size == Int(result is :attempt(_, _))
  claim before RateLimit.reserve(at) {
    last Clock.monotonic() returned at and last RateLimit.time_until_room(at) returned 0s
  }

  atomic Work {
    // A worker that still holds an item will see to its next attempt, so this one can stop.
    due_at = Work.next_due() else return :stop
    steady_now = Clock.monotonic()  // Setting the date mustn't make room for more calls.
    start = max(max(due_at, Pause.resumes_at()), now + RateLimit.time_until_room(steady_now))
    if start >= until { return :stop }
    if start > now { return :wait(start - now) }

    // An item that isn't a suspect shows whether it's the processor that's failing. Otherwise a row
    // of bad items would look like an outage, and hold up all that are behind them.
    held =
      Work.hold_due(now, suspects_last: Pause.is_failing()) else panic("the earliest item is due")
    var item = held
    if item.expire(policy, now) { return :expired(item) }
    if item.postpone(policy, now) {
      Work.release(item)
      return :postponed(item)
    }

    RateLimit.reserve(steady_now)
    item.begin_attempt(now)
    :attempt(item, held)
  }
}

fn record(item: Item) {
  match Journal.record(item) {
    :saved => {}
    :failed(reason) => fail NotRecorded { reason }
    :timed_out | :canceled | :malformed => fail NotRecorded { reason: "the write was interrupted" }
  }
}

// The item is held until it's saved, so that its records reach the journal in order.
fn save_and_release(take item: Item) {
  claim before Work.release(released) { last Journal.record(released) returned :saved }
  claim if succeeds { Work.release(old item) called }

  record(item)
  log_status(item)
  Work.release(item)
}

// The journal may have been moved, a pause started, a window opened or a key grown too old while an
// attempt was being saved.
fn may_call_now(held: Item, policy: Policy) -> Bool {
  claim last Clock.now() returned now
    and last Pause.resumes_at() returned resumes_at
    and last Journal.is_in_place() returned is_in_place
    and result
      == (is_in_place
        and now >= resumes_at
        and not policy.blackouts.covers(now)
        and not held.is_key_too_old(policy, now))

  is_in_place = Journal.is_in_place()
  now = Clock.now()
  now >= Pause.resumes_at()
    and is_in_place
    and policy.blackouts.first_clear(now) == now
    and not held.is_key_too_old(policy, now)
}

// Returns the outcome and the end of any Retry-After, or none if the call wasn't made.
fn send(item: Item, held: Item, policy: Policy) -> (Outcome, Moment?)? {
  claim before Processor.retry(_, _) { last may_call_now(held, policy) returned true }

  // Each call is counted once against the rate, from before it starts until after it ends. If
  // there's no call, its room is given back.
  claim before Processor.retry(_, _) {
    after may_call_now(_, _) returned _ {
      any RateLimit.start(now) returned _ { Clock.monotonic() returned now }
    }
  }

  claim before RateLimit.end(now) {
    Processor.retry returned _
      and after Processor.retry(_, _) returned _ { Clock.monotonic() returned now }
  } except [Processor.retry]

  claim RateLimit.start.calls.size == Processor.retry.calls.size
  claim RateLimit.end.calls.size == Processor.retry.calls.size
  claim RateLimit.cancel.calls.size == Int(result is none)

  // The outcome is the processor's answer, and a call that got none is taken to have been made.
  claim (result is none) == (Processor.retry never called)
  claim every Processor.retry(_, _) returned reply {
    result is some((outcome, _))
      and outcome == match reply {
        :answer(answer) | :busy(answer, _) => answer
        else => :unanswered
      }
  }

  // A call that gets no result pauses the workers, for at least as long as the processor asked.
  claim after Processor.retry(_, _) returned reply {
    if result is some((outcome, retry_after)) and not outcome.is_result {
      any Pause.note_failure(now, pause) returned _ {
        Clock.now() returned now
          and if reply is :busy(_, asked) {
            pause >= asked and retry_after == now + asked
          } else {
            retry_after is none
          }
      }
    }
  }

  // A result pauses nobody.
  claim if result is some((outcome, _)) and outcome.is_result {
    Pause.note_result called and Pause.note_failure never called
  }

  if not may_call_now(held, policy) {
    RateLimit.cancel()
    return none
  }

  RateLimit.start(Clock.monotonic())
  (outcome, stay_away): (Outcome, Duration?) = match Processor.retry(
    item.id,
    item.idempotency_key(),
  ) {
    :answer(answer) => (answer, none)
    :busy(answer, time) => (answer, time)
    :timed_out | :canceled | :malformed => (:unanswered, none)
  }

  RateLimit.end(Clock.monotonic())
  now = Clock.now()
  if outcome.is_result { Pause.note_result() } else { Pause.note_failure(now, stay_away else 0s) }

  log_item(:info, "attempt", item, [("outcome", "{outcome.name}")])
  (outcome, stay_away.map(time => now + time))
}

fn attempt(take item: Item, held: Item, policy: Policy) {
  require item.status is :in_flight

  // The processor is called at most once, and only after the attempt is saved.
  claim Processor.retry.calls.size <= 1
  claim before Processor.retry(id, key) {
    last Journal.record(saved) returned :saved
      and saved == old item
      and saved.open_attempt is some(number)
      and id == saved.id
      and key == "{saved.id}:{number}"
      and saved.status is :in_flight
      and saved.attempts <= saved.cap
  }

  claim before send(_, taken, used) { (taken, used) == (held, policy) }
  claim never uses Processor except [send]

  // It ends with the call's outcome and Retry-After, a time that was read after the call, and a new
  // draw of jitter.
  claim before Item.end_attempt(begun, outcome, used, now, jitter, retry_after) {
    (begun, used) == (old item, policy)
      and send(_, _, _) returned some((outcome, retry_after))
      and random_jitter() returned jitter
      and after send(_, _, _) returned _ { Clock.now() returned now }
  } except [Processor.retry]

  // The item goes back on the board as that left it, or as it was if no call was made, and only
  // once that's saved.
  claim if succeeds { Work.release called }
  claim before Work.release(released) {
    last Journal.record(released) returned :saved
      and if Processor.retry never called {
        released == held
      } else {
        any Item.end_attempt(ended, _, _, _, _, _) returned _ { ended == released }
      }
  }

  // However slow a call was, the card gets its whole backoff after it.
  claim before Work.release(released) {
    if Processor.retry called and released.due_at() is some(due_at) {
      after send(_, _, _) returned _ {
        any Clock.now() returned now {
          due_at >= now + policy.backoff.lower_bound(released.attempts)
        }
      }
    }
  } except [Processor.retry]

  record(item)
  (outcome, retry_after) = send(item, held, policy) else {
    // It's still due, so a later turn postpones it, gives it up or tries again.
    record(held)
    Work.release(held)
    return
  }

  item.end_attempt(outcome, policy, Clock.now(), random_jitter(), retry_after)
  save_and_release(item)
}

fn work(policy: Policy, until: Moment) {
  // A turn is taken at the time that the clock has just given, and only a turn starts an attempt.
  claim before take_turn(used, now, end) {
    used == policy and end == until and last Clock.now() returned time and time == now
  } except [Processor.retry]

  claim before attempt(item, held, used) {
    used == policy
      and last take_turn returned :attempt(begun, taken)
      and (begun, taken) == (item, held)
  }

  while log_queue.wait_for_room() {
    if not Journal.is_in_place() { fail NotRecorded { reason: "--state was moved" } }
    match take_turn(policy, Clock.now(), until) {
      // Canceling a call would use up an attempt and lose its answer.
      :attempt(item, held) => tasks.uncanceled(forever, () => attempt(item, held, policy))
      :expired(item) => tasks.uncanceled(forever, () => save_and_release(item))
      :postponed(item) => log_status(item)
      :wait(time) => _ = tasks.sleep(min(time, longest_sleep))
      :stop => return
    }
  }
}

// Returns once nothing more can start before `until`, or the task is canceled. Attempts that are
// in flight are finished first.
pub fn run(workers: Int, policy: Policy, until: Moment) {
  claim before work(used, end) { (used, end) == (policy, until) }

  tasks.each_index(workers, worker => {
    with Log = logging.ExtraFields { numbers: [("worker", worker + 1)] } { work(policy, until) }
  })
}
