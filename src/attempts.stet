// One attempt, from when a worker has taken its item until that's back on the board.
import ./board { Work }
import ./item_log { log_item, log_status }
import ./items { Item, Outcome }
import ./journal { Journal }
import ./pause { Pause }
import ./processor { Processor }
import ./rate_limit { RateLimit }
import ./schedule { Policy, random_jitter }

// Why the workers had to stop early.
pub type Halt = not_recorded(reason: Text) | state_moved

fn record(item: Item) {
  match Journal.record(item) {
    :saved => {}
    :failed(reason) => fail Halt.not_recorded(reason)
    :timed_out | :canceled | :malformed => fail Halt.not_recorded("the write was interrupted")
  }
}

// The item is held until it's saved, so that its records reach the journal in order.
pub fn save_and_release(take item: Item) {
  claim before Work.release(released) { last Journal.record(released) returned :saved }
  claim if succeeds { Work.release(old item) called }

  record(item)
  log_status(item)
  Work.release(item)
}

// The journal may have been moved, a pause started, a window opened or a key grown too old while an
// attempt was being saved.
fn may_call_now(as_due: Item, policy: Policy) -> Bool {
  claim last Clock.now() returned now
    and last Pause.resumes_at() returned resumes_at
    and last Journal.is_in_place() returned is_in_place
    and result
      == (is_in_place
        and now >= resumes_at
        and not policy.blackouts.covers(now)
        and not as_due.is_key_too_old(policy, now))

  is_in_place = Journal.is_in_place()
  now = Clock.now()
  now >= Pause.resumes_at()
    and is_in_place
    and policy.blackouts.first_clear(now) == now
    and not as_due.is_key_too_old(policy, now)
}

// `stay_away` is the Retry-After of a call that got no result.
data Answer { outcome: Outcome, stay_away: Duration? = none }

// Makes the call, in the room that's reserved for it under the rate.
fn call_processor(in_flight: Item) -> Answer {
  // The call is counted once against the rate, until after it ends.
  claim Processor.retry.calls.size == 1
  claim RateLimit.start.calls.size == 1 and RateLimit.end.calls.size == 1
  claim before RateLimit.end(now) {
    Processor.retry returned _
      and after Processor.retry(_, _) returned _ { Clock.monotonic() returned now }
  } except [Processor.retry]

  // The answer is the processor's, and a call that got none is taken to have been made.
  claim every Processor.retry(_, _) returned reply {
    match reply {
      :answer(outcome) => result.outcome == outcome and result.stay_away is none
      :busy(outcome, asked) => result.outcome == outcome and result.stay_away == asked
      else => result.outcome is :unanswered and result.stay_away is none
    }
  }

  RateLimit.start(Clock.monotonic())
  reply = Processor.retry(in_flight.id, in_flight.idempotency_key())
  RateLimit.end(Clock.monotonic())
  match reply {
    :answer(outcome) => Answer { outcome }
    :busy(outcome, stay_away) => Answer { outcome, stay_away }
    :timed_out | :canceled | :malformed => Answer { outcome: :unanswered }
  }
}

// Returns when the answer's Retry-After ends, if it has one.
fn update_pause(answer: Answer) -> Moment? {
  // A result pauses nobody. Anything else pauses the workers, for at least as long as it asked.
  claim if answer.outcome.is_result {
    Pause.note_result called and Pause.note_failure never called
  } else {
    any Pause.note_failure(now, pause) returned _ {
      Clock.now() returned now
        and if answer.stay_away is some(asked) {
          pause >= asked and result == now + asked
        } else {
          result is none
        }
    }
  }

  now = Clock.now()
  if answer.outcome.is_result {
    Pause.note_result()
  } else {
    Pause.note_failure(now, answer.stay_away else 0s)
  }

  answer.stay_away.map(time => now + time)
}

// These are one item at two moments. `as_due` is how it was on the board, and how it goes back if
// no call is made. `in_flight` has this attempt counted.
pub fn attempt(take in_flight: Item, as_due: Item, policy: Policy) {
  require in_flight.status is :in_flight

  // The processor is called at most once, and only after the attempt is saved and checked again.
  claim Processor.retry.calls.size <= 1
  claim before Processor.retry(id, key) {
    last Journal.record(saved) returned :saved
      and saved == old in_flight
      and saved.open_attempt is some(number)
      and id == saved.id
      and key == "{saved.id}:{number}"
      and saved.status is :in_flight
      and saved.attempts <= saved.cap
  }

  claim before Processor.retry(_, _) { last may_call_now(as_due, policy) returned true }
  claim never uses Processor except [call_processor]

  // A call counts against the rate from between that check and its start. If there's no call, its
  // room is given back.
  claim before Processor.retry(_, _) {
    after may_call_now(_, _) returned _ {
      any RateLimit.start(now) returned _ { Clock.monotonic() returned now }
    }
  }

  claim RateLimit.start.calls.size == Processor.retry.calls.size
  claim RateLimit.end.calls.size == Processor.retry.calls.size
  claim RateLimit.cancel.calls.size == Int(may_call_now called and Processor.retry never called)

  // The pause goes by the call's answer, and by nothing else.
  claim after call_processor(_) returned answer { update_pause(answer) called }
  claim before update_pause(answer) { call_processor(_) returned answer }
  claim never uses Pause.note_failure except [update_pause]

  // It ends with the call's outcome and Retry-After, a time that was read after the call, and a new
  // draw of jitter.
  claim before Item.end_attempt(begun, outcome, used, now, jitter, retry_after) {
    (begun, used) == (old in_flight, policy)
      and last call_processor(_) returned answer
      and outcome == answer.outcome
      and update_pause(answer) returned retry_after
      and random_jitter() returned jitter
      and after call_processor(_) returned _ { Clock.now() returned now }
  } except [Processor.retry]

  // The item goes back on the board as that left it, or as it was if no call was made, and only
  // once that's saved.
  claim if succeeds { Work.release called }
  claim before Work.release(released) {
    last Journal.record(released) returned :saved
      and if Processor.retry never called {
        released == as_due
      } else {
        any Item.end_attempt(item, _, _, _, _, _) returned _ { item == released }
      }
  }

  // However slow a call was, the card gets its whole backoff after it.
  claim before Work.release(released) {
    if Processor.retry called and released.due_at() is some(due_at) {
      after call_processor(_) returned _ {
        any Clock.now() returned now {
          due_at >= now + policy.backoff.lower_bound(released.attempts)
        }
      }
    }
  } except [Processor.retry]

  record(in_flight)
  if not may_call_now(as_due, policy) {
    // It's still due, so a later turn postpones it, gives it up or tries again.
    RateLimit.cancel()
    record(as_due)
    Work.release(as_due)
    return
  }

  answer = call_processor(in_flight)
  retry_after = update_pause(answer)
  log_item(:info, "attempt", in_flight, [("outcome", "{answer.outcome.name}")])

  var ended = take in_flight
  ended.end_attempt(answer.outcome, policy, Clock.now(), random_jitter(), retry_after)
  save_and_release(ended)
}
