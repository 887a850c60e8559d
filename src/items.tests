import ./examples { minute, new_item, policy_with }
import ./schedule { Backoff }

// Makes an attempt from minute 90 to minute 100, and returns the key that it was sent with.
fn Item.attempt(edit self, outcome: Outcome) -> Text {
  @begin_attempt(minute(90))
  key = @idempotency_key()
  @end_attempt(outcome, policy_with([]), minute(100), 0)
  key
}

test "an item that's loaded at or over its cap is given up at once" {
  expect new_item("a", each(3, 4), 3).status == :given_up(:reached_cap)
  expect new_item("a", 0, 0).status == :given_up(:reached_cap)
}

test "soft declines back off until the cap" {
  var item = new_item("a", 1, 3)
  expect item.due_at() == minute(10)
  expect item.attempt(:soft_decline) == "a:2" and item.due_at() == minute(120)
  expect item.attempt(:soft_decline) == "a:3" and item.status == :given_up(:reached_cap)
}

test "the last attempt can still settle" {
  var item = new_item("a", 2, 3)
  expect item.attempt(:approved) == "a:3" and item.status == :settled
}

test "a hard decline is given up below the cap" {
  var item = new_item("a", 1, 9)
  expect item.attempt(:hard_decline) == "a:2" and item.status == :given_up(:hard_decline)
}

test "an attempt in which the card was not tried isn't counted" {
  var item = new_item("a", 2, 3)
  expect item.attempt(:not_tried) == "a:3"
  expect item.attempts == 2 and item.due_at() == minute(120) and item.open_attempt is none
}

test "a key is repeated until it gets an answer" {
  var item = new_item("a", 1, 9)
  expect item.attempt(:unanswered) == "a:2"
  expect item.attempt(:not_tried) == "a:2"
  expect item.attempt(:soft_decline) == "a:2"
  expect item.attempt(:approved) == "a:4"
}

test "a key's age counts from the first attempt that may have tried the card" {
  policy = Policy { ..policy_with([]), key_life: 60m }
  var item = new_item("a", 1, 9)
  for (start, outcome) in [
    (10, Outcome.not_tried),
    (30, :unanswered),
    (50, :unanswered),
    (70, :not_tried),
  ] {
    item.begin_attempt(minute(start))
    item.end_attempt(outcome, policy, minute(start + 1), 0)
  }

  expect not item.expire(policy, minute(90) - 1us)
  expect item.expire(policy, minute(90))
  expect item.status == :given_up(:key_too_old) and item.attempts == 3
}

test "a key that has been answered never expires" {
  var item = new_item("a", 1, 9)
  _ = item.attempt(:unanswered)
  _ = item.attempt(:soft_decline)
  expect not item.expire(policy_with([]), minute(1_000_000))
}

test "an overdue item is postponed only while a window is open" {
  var item = new_item("a", 1, 3)
  policy = policy_with([(20, 30)])
  expect not item.postpone(policy, minute(each(19, 30)))
  expect item.postpone(policy, minute(20)) and item.due_at() == minute(30)
}

fn Item.resume_with(edit self, attempts: Size, cap: Size) {
  @resume(Declined { id: @id, attempts, cap }, policy_with([]), minute(200), 0)
}

test "a later run keeps an item's count and its time" {
  var item = new_item("a", 1, 4)
  _ = item.attempt(:soft_decline)
  item.resume_with(each(1, 2), 4)
  expect item.attempts == 2 and item.due_at() == minute(120)
}

test "a later run follows a higher count or a lower cap in the file" {
  var item = new_item("a", 1, 4)
  item.resume_with(3, 4)
  expect item.attempts == 3 and item.due_at() == minute(240)
  item.resume_with(3, 2)
  expect item.status == :given_up(:reached_cap)
}

test "new backoff options only apply if the file's count is higher" {
  (attempts, due_at) = each((2, minute(20)), (3, minute(5 + 1)))
  var item = new_item("a", 2, 9)
  policy = Policy { ..policy_with([]), backoff: Backoff { first: 1m, longest: 1m } }
  item.resume(Declined { id: "a", attempts, cap: 9 }, policy, minute(5), 0)
  expect item.due_at() == due_at
}

test "a higher cap doesn't bring back an item that was given up" {
  var item = new_item("a", 2, 2)
  item.resume_with(0, 9)
  expect item == new_item("a", 2, 2)
}

test "an attempt that a crash cut off is counted, and its key is repeated" {
  var item = new_item("a", 1, 4)
  item.begin_attempt(minute(90))
  item.resume_with(1, 4)
  expect item.attempts == 2 and item.due_at() == minute(220)
  expect item.attempt(:approved) == "a:2"
}

test "a later run moves an item out of a window that was added since" {
  var item = new_item("a", 1, 4)
  item.resume(Declined { id: "a", attempts: 1, cap: 4 }, policy_with([(5, 50)]), minute(1), 0)
  expect item.due_at() == minute(50)
}

test "a later run brings an item back from a window, but not to before its backoff" {
  (end, due_at) = each((70, 70), (50, 50), (30, 30), (7, 10))
  row = Declined { id: "a", attempts: 1, cap: 4 }
  var item = Item.new(row, policy_with([(5, 50)]), minute(0), 0)
  item.resume(row, policy_with([(5, end)]), minute(1), 0)
  expect item.due_at() == minute(due_at)
}

fn Item.find(edit self, finding: Finding) { @apply(finding, policy_with([]), minute(150), 0) }

test "charged changes nothing of an item that's settled, whatever its key" {
  var item = new_item("a", 1, 4)
  _ = item.attempt(:approved)
  settled = item
  finding = Finding.charged(each("a:2", "a:1", ""))
  expect not item.contradicts(finding)
  item.find(finding)
  expect item == settled
}

test "an item that's charged and closed, in either order, is settled and flagged" {
  var item = new_item("a", 1, each(2, 4))
  _ = item.attempt(:unanswered)
  findings: List<Finding> = [:charged("a:2"), :closed]
  for finding in each(findings, findings.reversed()) { item.find(finding) }
  expect item.status is :settled and item.remark == :also_closed and item.open_attempt is none
}

test "not_charged brings back an item whose key was too old, with a whole backoff and a new key" {
  var item = new_item("a", 1, 4)
  _ = item.attempt(:unanswered)
  expect item.expire(Policy { ..policy_with([]), key_life: 1m }, minute(140))
  item.find(:not_charged("a:2", 2))
  expect item.due_at() == minute(170) and item.attempt(:approved) == "a:3"
}

test "not_charged is out of date after a repeat, unless that was turned away" {
  (outcome, key) = each((Outcome.unanswered, "a:2"), (Outcome.not_tried, "a:3"))
  var item = new_item("a", 1, 9)
  _ = item.attempt(:unanswered)
  _ = item.attempt(outcome)
  item.find(:not_charged("a:2", 2))
  expect item.attempt(:approved) == key
}

test "a cut-off attempt that's found not charged is counted, and goes by the file's cap" {
  (cap, due_at) = each<(Size, Moment?)>((2, none), (3, minute(220)))
  var item = new_item("a", 1, each(2, 9))
  item.begin_attempt(minute(90))
  item.find(:not_charged("a:2", 2))
  item.resume_with(1, cap)
  expect item.attempts == 2 and item.due_at() == due_at and item.open_attempt is none
}
