import ./examples { as_moments, most_in_a_second }

fn at(time: Duration) -> MonotonicTime { MonotonicTime.distant_past() + time }

fn RateLimitState.call(edit self, now: MonotonicTime) {
  @reserve(now)
  @start(now)
  @end(now)
}

test "each call makes room for another as it stops counting" {
  var limit = RateLimitState.new(2)
  limit.call(at(0s))
  limit.call(at(900ms))
  expect limit.time_until_room(at(900ms)) == 150ms
  expect limit.time_until_room(at(1050ms - 1us)) == 1us

  limit.call(at(1050ms))
  expect limit.time_until_room(at(1050ms)) == 900ms
}

test "quiet time earns no extra calls" {
  rate = each(1, 3, 100_000)
  var limit = RateLimitState.new(rate)
  for now in [at(0s), at(1h)] {
    for _ in 0..rate { limit.call(now) }
    expect limit.time_until_room(now) == span
  }
}

test "room is kept however long a save and a call take, and counts on from the call's end" {
  var limit = RateLimitState.new(1)
  limit.reserve(at(0s))
  expect limit.time_until_room(at(1m)) == span

  limit.start(at(1m))
  expect limit.time_until_room(at(2m)) == span

  limit.end(at(2m))
  expect limit.time_until_room(at(2m + 1s)) == 50ms
}

test "a call that's canceled doesn't count" {
  var limit = RateLimitState.new(1)
  limit.reserve(at(0s))
  limit.cancel()
  expect limit.time_until_room(at(0s)) == 0s
}

test "with no rate there's always room, and no call is remembered" {
  var limit = RateLimitState.new(none)
  for _ in 0..100_001 { limit.call(at(0s)) }
  expect limit.time_until_room(at(0s)) == 0s and limit.recent.is_empty()
}

type LowRate = Int where 1 <= it <= 4
type Ticks = Int where 0 <= it <= 25
type Step = reserve | start | end | cancel | pass(Ticks)

test "there's room just when a plain count of the calls says so" (
  rate: LowRate,
  steps: List<Step>,
) {
  var limit = RateLimitState.new(rate), now = at(0s), reserved = 0
  var starts = List<MonotonicTime>(), ends = List<MonotonicTime>()
  for step in steps {
    has_room = reserved + starts.size - ends.count(end => now - end >= 1050ms) < rate
    expect (limit.time_until_room(now) == 0s) == has_room
    match step {
      :reserve => if has_room {
        limit.reserve(now)
        reserved += 1
      }
      :start => if reserved > 0 {
        limit.start(now)
        reserved -= 1
        starts.push(now)
      }
      :end => if ends.size < starts.size {
        limit.end(now)
        ends.push(now)
      }
      :cancel => if reserved > 0 {
        limit.cancel()
        reserved -= 1
      }
      :pass(ticks) => now += ticks * 50ms
    }
  }

  expect most_in_a_second(as_moments(starts)) <= rate
}
