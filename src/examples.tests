// Values and helpers that the tests of several modules use.
import ./items { Declined, Item }
import ./schedule { Backoff, Blackouts, Policy, Window }

pub fn minute(n: Int) -> Moment { Moment.epoch() + n * 1m }

// Backs off for 10, 20, 40 and then 60 minutes. The windows are in minutes after `origin`.
pub fn policy_with(windows: [(Int, Int)], origin: Moment = Moment.epoch()) -> Policy {
  Policy {
    backoff: Backoff { first: 10m, longest: 60m },
    blackouts: Blackouts.new(windows.map(((start, end)) => Window {
      start: origin + start * 1m,
      end: origin + end * 1m,
    })),
    key_life: 23h,
  }
}

// An item that's loaded with no jitter and no blackouts.
pub fn new_item(id: Str, attempts: Size, cap: Size, now: Moment = Moment.epoch()) -> Item {
  Item.new(Declined { id, attempts, cap }, policy_with([]), now, 0)
}

// The most of these times that are in any span of one second, including both its ends.
pub fn most_in_a_second(times: [Moment]) -> Int {
  times.map(first => times.count(at => first <= at <= first + 1s)).max() else 0
}

// Moments that are as far apart as these readings of the steady clock.
pub fn as_moments(times: [MonotonicTime]) -> List<Moment> {
  times.map(time => Moment.epoch() + (time - times[0]))
}
