// The workers, which take items off the board as they come due and retry them.
import logging
import tasks
import ./board { Board }
import ./items { Item, Outcome }
import ./schedule { Jitter, Policy, jitter_steps }
import ./throttle { Throttle }

pub port Processor {
  // `:busy` means that the card wasn't tried, and says how long to stay away.
  retry(id: Str, idempotency_key: Str) within 30s -> answer(Outcome) | busy(Duration)
}

pub port Journal {
  record(item: Item) keeps within 60s -> saved | failed(Text)
}

pub shared port Work = Board { next_due, hold_next, release, unheld }
pub shared port Pace = Throttle { resumes_at, is_failing, note_result, note_failure }

pub data NotRecorded { reason: Text }

// A sleep doesn't notice the date being set, so a worker looks at the clock at least this often.
const longest_sleep = 1m

pub fn random_jitter() -> Jitter { Random.below(jitter_steps) }

fn log_item(level: logging.Level, message: LogLine, item: Item, fields: [(LogLine, LogLine)] = []) {
  logging.log(level, message, [("item", "{item.id}")] + fields, [
    ("attempts", item.attempts),
    ("cap", item.cap),
  ])
}

pub fn log_status(item: Item) {
  match item.status {
    :due(slot) => if slot.postponed_from is some(wanted) {
      log_item(:info, "postponed", item, [("from", "{wanted}"), ("to", "{slot.at}")])
    } else {
      log_item(:info, "scheduled", item, [("at", "{slot.at}")])
    }
    :given_up(reason) => log_item(:warn, "given up", item, [("reason", "{reason.name}")])
    :in_flight | :settled => {}  // The attempt's own line says so.
  }
}

type Turn = attempt(Item) | postponed(Item) | wait(Duration) | stop

// Claims the earliest item if it's due, and counts its attempt or postpones it, all in one step.
fn take_turn(policy: Policy, now: Moment, until: Moment) -> Turn {
  claim if result is :attempt(item) { item.status is :in_flight and now < until }

  atomic Work {
    // A worker that still holds an item will see to its next attempt, so this one can stop.
    due_at = Work.next_due() else return :stop
    start = max(due_at, Pace.resumes_at())
    if max(start, now) >= until { return :stop }
    if start > now { return :wait(start - now) }

    var item = Work.hold_next()
    if item.postpone(policy, now) {
      Work.release(item)
      return :postponed(item)
    }

    item.begin_attempt()
    :attempt(item)
  }
}

fn record(item: Item) {
  match Journal.record(item) {
    :saved => {}
    :failed(reason) => fail NotRecorded { reason }
    :timed_out | :canceled | :malformed | :cut_short(_) => fail NotRecorded {
      reason: "the write was interrupted",
    }
  }
}

fn is_blackout_now(policy: Policy) -> Bool {
  claim last Clock.now() returned now and result == policy.blackouts.covers(now)

  now = Clock.now()
  policy.blackouts.first_clear(now) != now
}

fn send(item: Item, policy: Policy) -> Outcome {
  claim before Processor.retry(_, _) { last is_blackout_now(policy) returned false }

  // A window may have opened while the attempt was being recorded.
  if is_blackout_now(policy) { return :not_tried }

  (outcome, stay_away) = match Processor.retry(item.id, item.idempotency_key()) {
    :answer(answer) => (answer, 0s)
    :busy(time) => (Outcome.not_tried, time)
    :timed_out | :canceled | :malformed | :cut_short(_) => (Outcome.unanswered, 0s)
  }

  match outcome {
    :approved | :soft_decline | :hard_decline => Pace.note_result()
    :not_tried | :unanswered => Pace.note_failure(Clock.now(), stay_away)
  }

  log_item(:info, "attempt", item, [("outcome", "{outcome.name}")])
  outcome
}

fn attempt(take item: Item, policy: Policy) {
  require item.status is :in_flight

  // The processor is called at most once, and only after the attempt is saved.
  claim Processor.retry.calls.size <= 1
  claim before Processor.retry(id, _) {
    last Journal.record(saved) returned :saved
      and saved.id == id
      and saved.status is :in_flight
      and saved.attempts <= saved.cap
  }

  claim never uses Processor except [send]

  record(item)
  outcome = send(item, policy)
  item.end_attempt(outcome, policy, Clock.now(), random_jitter())

  // The item is held until its result is saved, so that its records reach the journal in order.
  record(item)
  log_status(item)
  Work.release(item)
}

fn work(policy: Policy, until: Moment) {
  while not tasks.is_canceled() {
    match take_turn(policy, Clock.now(), until) {
      // Canceling a call would use up an attempt and lose its answer.
      :attempt(item) => tasks.uncanceled(forever, () => attempt(item, policy))
      :postponed(item) => log_status(item)
      :wait(time) => _ = tasks.sleep(min(time, longest_sleep))
      :stop => return
    }
  }
}

// Returns once nothing more can start before `until`, or the task is canceled. Attempts that are
// in flight are finished first.
pub fn run(workers: Int, policy: Policy, until: Moment) {
  tasks.each_index(workers, worker => {
    with Log = logging.ExtraFields { numbers: [("worker", worker + 1)] } { work(policy, until) }
  })
}
