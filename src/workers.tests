import sim
import system { FakeLog }
import ./board { Board, SharedBoard }
import ./examples { as_moments, most_in_a_second, new_item, policy_with }
import ./items { Declined, Outcome }
import ./log_queue { LogQueue, LogQueueState }
import ./pause { PauseState }
import ./rate_limit { RateLimitState }
import ./schedule { Backoff }

// Each id says how the processor answers it.
const batch: List<Declined> = [
  Declined { id: "approve", attempts: 1, cap: 4 },
  Declined { id: "decline-a", attempts: 1, cap: 3 },
  Declined { id: "decline-b", attempts: 0, cap: 2 },
  Declined { id: "refuse", attempts: 1, cap: 4 },
  Declined { id: "spent", attempts: 2, cap: 2 },
]

// What the processor and the journal have seen, apart from anything that the board says.
type Observations {
  calls: List<(Text, Moment)> = [],
  active: List<Text> = [],  // An id is here once for each call about it that hasn't ended.
  most_active: Int = 0,
  charged_keys: Set<Text> = Set(),
}

shared port Seen = Observations { enter, leave, add_call, add_charge, now }

fn Observations.enter(edit self, id: Str) {
  @active.push(id)
  @most_active = max(@most_active, @active.size)
}

fn Observations.leave(edit self, id: Str) {
  _ = @active.remove(@active.find_where(each => each == id) else panic("it has entered"))
}

fn Observations.add_call(edit self, id: Str, at: Moment) { @calls.push((id, at)) }
fn Observations.add_charge(edit self, key: Str) { @charged_keys.add(key) }
fn Observations.now(self) -> Observations { self }

fn Observations.times_of(self, id: Str) -> List<Moment> {
  @calls.filter(call => call.0 == id).map(call => call.1)
}

fn stay_busy(id: Str, time: Duration) {
  Seen.enter(id)
  _ = tasks.sleep(time)
  Seen.leave(id)
}

type FakeProcessor { call_time: Duration = 5s }

FakeProcessor is Processor {
  fn retry(self, id: Str, idempotency_key: Str) -> Processor.retry {
    if sim.should_fail("turn away") { return :answer(:not_tried) }
    if sim.should_fail("lose the charge") { return :answer(:unknown_charge) }
    Seen.add_call(id, Clock.now())
    if id == "approve" { Seen.add_charge(idempotency_key) }
    stay_busy(id, @call_time)
    if sim.should_fail("lose the answer") { return :answer(:unanswered) }
    :answer(match id {
      "approve" => :approved
      "refuse" => :hard_decline
      _ if id.starts_with("not_tried") => :not_tried
      _ if id.starts_with("unanswered") => :unanswered
      else => :soft_decline
    })
  }
}

type FakeJournal {}

FakeJournal is Journal {
  fn record(self, item: Item) -> Journal.record {
    if sim.should_fail("record") { return :failed("the disk is full") }
    stay_busy(item.id, 1s)
    :saved
  }

  fn is_in_place(self) -> Bool { true }
}

fn loaded_board() -> Board {
  Board.new(batch.map(item => new_item(item.id, item.attempts, item.cap, Clock.now())))
}

with Seen = Observations {}, Processor = FakeProcessor {}, Journal = FakeJournal {}
with Work = SharedBoard { board: loaded_board() }, Pause = PauseState.new(), Log = FakeLog.new()
with RateLimit = RateLimitState.new(none), LogQueue = LogQueueState {}

fn statuses() -> List<Text> {
  Work.unheld().map(item => "{item.id} {item.attempts} {item.status}").sorted()
}

fn no_item_is_over_its_cap() -> Bool {
  batch.all(item => item.attempts + Seen.now().times_of(item.id).size <= item.cap)
}

fn no_item_has_two_holders() -> Bool {
  active = Seen.now().active
  Set.of(active).size == active.size and Work.unheld().all(item => not active.has(item.id))
}

test "three workers finish a batch side by side" {
  run(3, policy_with([]), Clock.now() + 24h)
  expect statuses() == [
    "approve 2 settled",
    "decline-a 3 given_up(reached_cap)",
    "decline-b 2 given_up(reached_cap)",
    "refuse 2 given_up(hard_decline)",
    "spent 2 given_up(reached_cap)",
  ]
  expect Seen.now().calls.size == 6 and Seen.now().most_active == 3
}

test "whatever fails, the cap holds and no item has two holders" {
  always(no_item_is_over_its_cap, () => always(no_item_has_two_holders, () => {
    simulate(() => run(3, policy_with([]), Clock.now() + 24h) catch :not_recorded(_) {})
  }))

  expect Seen.now().charged_keys.size <= 1
}

test "a retry is made between its backoff and half as long again" {
  sim.set_max_delay(0ms)
  run(4, policy_with([]), Clock.now() + 24h)
  [first, second] = Seen.now().times_of("decline-a") else panic("it has two attempts left")
  expect 20m < second - first < 30m + 10s
}

test "the backoff counts from a slow call's answer"
    with Processor = FakeProcessor { call_time: 25s } {
  sim.set_max_delay(0ms)
  policy = Policy { ..policy_with([]), backoff: Backoff { first: 1s, longest: 1s } }
  run(4, policy, Clock.now() + 1h)
  [first, second] = Seen.now().times_of("decline-a") else panic("it has two attempts left")
  answered = first + 25s
  due_at = Journal.record.calls
    .map(call => call.args.item)
    .filter(item => item.id == "decline-a")
    .filter_map(item => item.due_at())[0]
  expect answered + 1s <= due_at < answered + 1500ms and second >= due_at
}

test "items that fail together are spread over the jitter's range"
    with Work = SharedBoard {
      board: Board.new(List.filled_by(40, n => new_item("decline-{n}", 1, 9, Clock.now()))),
    } {
  sim.set_max_delay(0ms)
  run(40, policy_with([]), Clock.now() + 11m)
  waits = Work.unheld().filter_map(item => (try item.due_at()) - Clock.now())
  expect waits.size == 40 and Set.of(waits).size > 30
  expect waits.any(wait => wait < 23m) and waits.any(wait => wait > 27m)
}

test "a turn that comes a moment early waits for the item, and for a pause" {
  due_at = Work.next_due() else panic("an item is waiting")
  until = due_at + 1h
  expect take_turn(policy_with([]), due_at - 1us, until) == :wait(1us)
  expect take_turn(policy_with([]), due_at, until) is :attempt(_, _)

  Pause.note_failure(due_at, 1m)
  expect take_turn(policy_with([]), due_at + 1m - 1us, until) == :wait(1us)
  expect take_turn(policy_with([]), due_at + 1m, until) is :attempt(_, _)
  expect take_turn(policy_with([]), until, until) == :stop
}

test "attempts that meet a window wait for its end" {
  start = Clock.now()
  run(3, policy_with([(5, 90)], start), start + 24h)
  expect Seen.now().calls.all(call => call.1 >= start + 90m)
  expect Seen.now().calls[0].1 < start + 91m
  expect Log.lines.count(line => line.contains("postponed")) == 4
}

test "a window that opens while an attempt is being recorded stops the call" {
  start = Clock.now()
  run(4, policy_with([(10, 60)], start + 500ms), start + 30m)
  expect Seen.now().calls.is_empty() and not Journal.record.calls.is_empty()
  expect Work.unheld()
    .all(item => batch.has(Declined { id: item.id, attempts: item.attempts, cap: item.cap }))
}

test "an attempt that a window stopped is postponed to its end, with no new backoff" {
  start = Clock.now()
  run(4, policy_with([(10, 11)], start + 500ms), start + 12m)
  expect Seen.now().calls.size == 4 and Seen.now().calls.all(call => call.1 > start + 11m)
  expect Log.lines.count(line => line.contains("postponed")) == 4
}

// A save takes 1 s, and a call 5 s, so the window opens at every stage of both rounds of attempts.
test "whenever a window opens, it delays no item by more than its own length" {
  sim.set_max_delay(0ms)
  start = Clock.now()
  length = each(1, 5)
  run(2, policy_with([(10, 10 + length)], start + each(-2..20) * 500ms), start + 19m)
  expect Seen.now().calls.size == 4
  expect Seen.now().calls.all(call => call.1 < start + (10 + length) * 1m + 20s)
}

test "the run ends as soon as nothing more is due in its time" {
  start = Clock.now()
  run(4, policy_with([]), start + 19m)
  expect Clock.now() < start + 11m
  expect Work.unheld().count(item => item.status is :due(_)) == 2
}

test "an attempt that can't be recorded isn't made" {
  Journal.record.answer_next(each(:failed("the disk is full"), :timed_out))
  expect run(1, policy_with([]), Clock.now() + 24h) fails :not_recorded(_)
  expect Seen.now().calls.is_empty()
}

test "no worker calls until the processor's pause is over" {
  start = Clock.now()
  Processor.retry.answer_next(:busy(:not_tried, 2h))
  run(1, policy_with([]), start + 24h)
  expect Seen.now().calls.size == 6 and Seen.now().calls[0].1 >= start + 10m + 2h
}

test "a pause that starts while an attempt is being recorded stops the call"
    with Work = SharedBoard {
      board: Board.new(
        List.filled_by(2, n => new_item("decline-{n}", 1, 2, Clock.now() + n * 500ms))
      ),
    } {
  sim.set_max_delay(0ms)
  start = Clock.now()
  Processor.retry.answer_next(:busy(:not_tried, 2h))
  run(2, policy_with([]), start + 24h)
  expect Seen.now().calls.size == 2 and Seen.now().calls[0].1 >= start + 10m + 2h
}

// One good item, behind `count` that have had this outcome before and always will.
fn board_with_bad_items(count: Size, outcome: Outcome) -> Board {
  now = Clock.now()
  var items = [new_item("decline-a", 1, 4, now)] + List.filled_by(count, n => {
    var item = new_item("{outcome.name}-{n}", 1, 9, now - 2h)
    item.begin_attempt(now - 1h)
    item.end_attempt(outcome, policy_with([]), now - 1h, 0)
    item
  })

  Board.new(items)
}

test "however many items keep failing, they delay another by at most one pause"
    with Work = SharedBoard {
      board: board_with_bad_items(each(1, 10, 100), each(Outcome.not_tried, Outcome.unanswered)),
    } {
  sim.set_max_delay(0ms)
  first_due = Clock.now() + 10m
  run(each(1, 4), policy_with([]), first_due + 2h)
  due_times = [first_due]
    + Journal.record.calls
      .filter(call => call.args.item.id == "decline-a")
      .filter_map(call => call.args.item.due_at())
      .filter(at => at > first_due)
  times = Seen.now().times_of("decline-a")
  expect times.size == 3
  for at in times {
    due_at = due_times.last_where(due => due <= at) else panic("no call is early")
    expect at - due_at < 5m + 30s
  }
}

// Its first call comes after 10 minutes and gets no answer, and its second is 20 to 30 minutes
// later.
fn board_with_unanswered_item() -> Board { Board.new([new_item("unanswered", 1, 3, Clock.now())]) }

test "an item whose key is too old when it comes up is given up, and that's saved"
    with Work = SharedBoard { board: board_with_unanswered_item() } {
  // A save takes longer than 1 ms, which mustn't stop a key's first call.
  run(2, Policy { ..policy_with([]), key_life: each(1ms, 20m) }, Clock.now() + 24h)
  expect Seen.now().calls.size == 1 and statuses() == ["unanswered 2 given_up(key_too_old)"]
  expect Journal.record.calls.size == 3 and Work.unheld() == [Journal.record.calls[2].args.item]
  expect Log.lines.any(line => line.contains(`given up item="unanswered" reason="key_too_old"`))
}

test "a key that grows too old while its attempt is being saved isn't sent"
    with Work = SharedBoard { board: board_with_unanswered_item() } {
  sim.set_max_delay(0ms)
  run(1, policy_with([]), Clock.now() + 11m)
  [item] = Work.unheld() else panic("there's one item")
  (some(due_at), some(since)) = (item.due_at(), item.open_since) else panic("it got no answer")
  run(1, Policy { ..policy_with([]), key_life: due_at - since + 500ms }, Clock.now() + 24h)
  expect Journal.record.calls.count(call => call.args.item.status is :in_flight) == 2
  expect Seen.now().calls.size == 1 and statuses() == ["unanswered 2 given_up(key_too_old)"]
}

test "a cancel lets the attempts in flight finish" {
  _ = tasks.within(10m + 3s, () => run(2, policy_with([]), Clock.now() + 24h))
  expect Seen.now().calls.size == 2
  expect Work.unheld().size == batch.size and Work.unheld().all(item => item.open_attempt is none)
}

// Items that have two attempts left, and all come due in 10 minutes.
fn board_of(prefix: Str, count: Size) -> Board {
  Board.new(List.filled_by(count, n => new_item("{prefix}-{n}", 1, 3, Clock.now())))
}

fn eager_policy() -> Policy {
  Policy { ..policy_with([]), backoff: Backoff { first: 1ms, longest: 1ms } }
}

fn most_calls_in_a_second() -> Int { most_in_a_second(Seen.now().calls.map(call => call.1)) }

// Each save takes its own time, so that calls which got room seconds apart can start together.
type UnevenJournal { longest_ms: Size }

UnevenJournal is Journal {
  fn record(self, item: Item) -> Journal.record {
    stay_busy(item.id, Random.below(@longest_ms + 1) * 1ms)
    :saved
  }

  fn is_in_place(self) -> Bool { true }
}

type LowRate = Int where 1 <= it <= 4
type FewWorkers = Int where 1 <= it <= 12
type Millis = Int where 0 <= it <= 3000

test "however long saves and calls take, and whatever the answers, the rate holds" (
  rate: LowRate,
  workers: FewWorkers,
  save_ms: Millis,
  call_ms: Millis,
  is_answered: Bool,
)
    with RateLimit = RateLimitState.new(rate),
      Work = SharedBoard { board: board_of(if is_answered { "decline" } else { "unanswered" }, 8) },
      Journal = UnevenJournal { longest_ms: save_ms },
      Processor = FakeProcessor { call_time: call_ms * 1ms } {
  sim.set_max_delay(0ms)
  run(workers, eager_policy(), Clock.now() + 24h)
  expect Seen.now().calls.size == 16 and most_calls_in_a_second() <= rate
}

test "calls that are turned away count against the rate"
    with RateLimit = RateLimitState.new(2),
      Work = SharedBoard { board: board_of("not_tried", 8) },
      Journal = UnevenJournal { longest_ms: 0 },
      Processor = FakeProcessor { call_time: 1ms } {
  sim.set_max_delay(0ms)
  run(8, eager_policy(), Clock.now() + 11m)
  expect Seen.now().calls.size > 4 and most_calls_in_a_second() == 2
}

test "whatever fails, the rate holds, with the cap and the single holder"
    with RateLimit = RateLimitState.new(2), Processor = FakeProcessor { call_time: 1ms } {
  always(no_item_is_over_its_cap, () => always(no_item_has_two_holders, () => {
    simulate(() => run(4, eager_policy(), Clock.now() + 24h) catch :not_recorded(_) {})
  }))

  // A fault can hold a call up on its way to the fake, so these are the times that it set out.
  starts = RateLimit.start.calls.map(call => call.args.now)
  expect starts.size == Processor.retry.calls.size
  expect most_in_a_second(as_moments(starts)) <= 2
}

test "a call that a window stops gives its room back, and items in line wait for the window's end"
    with RateLimit = RateLimitState.new(1) {
  sim.set_max_delay(0ms)
  start = Clock.now()
  run(4, policy_with([(10, 11)], start + 500ms), start + 12m)
  expect RateLimit.cancel.calls.size == 1 and Seen.now().calls.size == 4
  expect Seen.now().calls.all(call => call.1 > start + 11m)
}

test "items that are waiting their turn heed a Retry-After that comes meanwhile"
    with RateLimit = RateLimitState.new(1) {
  start = Clock.now()
  Processor.retry.answer_next(:busy(:not_tried, 2h))
  run(4, policy_with([]), start + 24h)
  expect Seen.now().calls.size == 6 and Seen.now().calls[0].1 >= start + 10m + 2h
}

type Minutes = Int where 0 <= it <= 600

test "however long saves and answers take, the run goes on and keeps every answer" (
  workers: FewWorkers,
  save_minutes: Minutes,
  call_minutes: Minutes,
)
    with Work = SharedBoard { board: board_of("decline", 8) },
      Journal = UnevenJournal { longest_ms: save_minutes * 60_000 },
      Processor = FakeProcessor { call_time: call_minutes * 1m } {
  run(workers, eager_policy(), Clock.now() + 8760h)
  expect Seen.now().calls.size == 16 and Work.unheld().size == 8
  expect Work.unheld().all(item => item.attempts == 3 and item.open_attempt is none)
}

// Each call takes its own time to reach the processor, and its answer to come back.
type DistantProcessor { longest_ms: Size }

DistantProcessor is Processor {
  fn retry(self, id: Str, _idempotency_key: Str) -> Processor.retry {
    _ = tasks.sleep(Random.below(@longest_ms + 1) * 1ms)
    Seen.add_call(id, Clock.now())
    _ = tasks.sleep(Random.below(@longest_ms + 1) * 1ms)
    :answer(:soft_decline)
  }
}

test "however long each call takes to arrive, the processor reads no more than the rate" (
  rate: LowRate,
  workers: FewWorkers,
  save_ms: Millis,
  travel_ms: Millis,
)
    with RateLimit = RateLimitState.new(rate),
      Work = SharedBoard { board: board_of("decline", 8) },
      Journal = UnevenJournal { longest_ms: save_ms },
      Processor = DistantProcessor { longest_ms: travel_ms } {
  run(workers, eager_policy(), Clock.now() + 24h)
  expect Seen.now().calls.size == 16 and most_calls_in_a_second() <= rate
}
