import ./examples { minute, policy_with }

test "the backoff doubles up to its longest" {
  backoff = Backoff { first: 10m, longest: 60m }
  for (attempts, delay) in [(0, 10m), (1, 10m), (2, 20m), (3, 40m), (4, 60m), (1 << 56, 60m)] {
    expect backoff.lower_bound(attempts) == delay
  }
}

test "jitter adds up to half of the backoff, however short or long that is" {
  delay = each(1ms, 10m, 8760h)
  policy = Policy { ..policy_with([]), backoff: Backoff { first: delay, longest: delay } }
  expect policy.next_attempt(1, minute(0), 0).at == minute(0) + delay
  expect policy.next_attempt(1, minute(0), jitter_steps / 2).at == minute(0) + delay * 5 / 4
  expect policy.next_attempt(1, minute(0), jitter_steps - 1).at < minute(0) + delay * 3 / 2
}

test "a window includes its start and not its end" {
  expect policy_with([(10, 30)]).next_attempt(1, minute(0), 0)
    == Slot { at: minute(30), postponed_from: minute(10) }
  expect policy_with([(5, 10)]).next_attempt(1, minute(0), 0) == Slot { at: minute(10) }
}

test "a retry moves past windows that touch, overlap or nest, in any order" {
  policy = policy_with([(45, 70), (80, 90), (30, 50), (12, 14), (5, 30)])
  expect policy.next_attempt(1, minute(0), 0).at == minute(70)
}

type Minute = Int where 0 <= it <= 40

test "matches a search by the minute" (spans: List<(Minute, Minute)>, wanted: Minute) {
  windows = spans.map(((start, extra)) => (Int(start), start + 1 + extra / 4))
  var clear: Int = wanted
  while windows.any(((start, end)) => start <= clear < end) { clear += 1 }
  expect policy_with(windows).slot_for(minute(wanted)).at == minute(clear)
}
