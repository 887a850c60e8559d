import ./examples { as_moments, most_in_a_second }

fn at(time: Duration) -> MonotonicTime { MonotonicTime.distant_past() + time }

fn Quota.call(edit self, now: MonotonicTime) {
  @reserve(now)
  @start(now)
  @end(now)
}

test "each call makes room for another as it stops counting" {
  var quota = Quota.new(2)
  quota.call(at(0s))
  quota.call(at(900ms))
  expect quota.time_until_room(at(900ms)) == 150ms
  expect quota.time_until_room(at(1050ms - 1us)) == 1us

  quota.call(at(1050ms))
  expect quota.time_until_room(at(1050ms)) == 900ms
}

test "quiet time earns no extra calls" {
  rate = each(1, 3, 100_000)
  var quota = Quota.new(rate)
  for now in [at(0s), at(1h)] {
    for _ in 0..rate { quota.call(now) }
    expect quota.time_until_room(now) == span
  }
}

test "room is kept however long a save and a call take, and counts on from the call's end" {
  var quota = Quota.new(1)
  quota.reserve(at(0s))
  expect quota.time_until_room(at(1m)) == span

  quota.start(at(1m))
  expect quota.time_until_room(at(2m)) == span

  quota.end(at(2m))
  expect quota.time_until_room(at(2m + 1s)) == 50ms
}

test "a call that's canceled doesn't count" {
  var quota = Quota.new(1)
  quota.reserve(at(0s))
  quota.cancel()
  expect quota.time_until_room(at(0s)) == 0s
}

test "with no rate there's always room, and no call is remembered" {
  var quota = Quota.new(none)
  for _ in 0..100_001 { quota.call(at(0s)) }
  expect quota.time_until_room(at(0s)) == 0s and quota.recent.is_empty()
}

type LowRate = Int where 1 <= it <= 4
type Ticks = Int where 0 <= it <= 25
type Step = reserve | start | end | cancel | pass(Ticks)

test "there's room just when a plain count of the calls says so" (
  rate: LowRate,
  steps: List<Step>,
) {
  var quota = Quota.new(rate), now = at(0s), reserved = 0
  var starts = List<MonotonicTime>(), ends = List<MonotonicTime>()
  for step in steps {
    has_room = reserved + starts.size - ends.count(end => now - end >= 1050ms) < rate
    expect (quota.time_until_room(now) == 0s) == has_room
    match step {
      :reserve => if has_room {
        quota.reserve(now)
        reserved += 1
      }
      :start => if reserved > 0 {
        quota.start(now)
        reserved -= 1
        starts.push(now)
      }
      :end => if ends.size < starts.size {
        quota.end(now)
        ends.push(now)
      }
      :cancel => if reserved > 0 {
        quota.cancel()
        reserved -= 1
      }
      :pass(ticks) => now += ticks * 50ms
    }
  }

  expect most_in_a_second(as_moments(starts)) <= rate
}
