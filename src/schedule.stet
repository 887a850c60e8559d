// Picks the time of an item's next attempt, by exponential backoff, jitter and blackout windows.
import csv

// A window includes its start and not its end, so an attempt may be made as it ends.
pub data Window { start: Moment, end: Moment } where start < end, "the end must be after the start"
Window is csv.Csv

// The windows may overlap or touch.
pub type Blackouts { pub readonly windows: List<Window> }
  claim every later in 0..@windows.size {
    every earlier in 0..later { @windows[earlier].start <= @windows[later].start }
  }

pub fn Blackouts.new(windows: [Window]) -> Blackouts {
  claim is_permutation(result.windows, windows)

  Blackouts { windows: windows.sorted_by(window => window.start) }
}

pub spec fn Blackouts.covers(self, time: Moment) -> Bool {
  any window in @windows { window.start <= time < window.end }
}

// Whether `time` is the first moment, at or after `wanted`, that is in no window.
pub spec fn Blackouts.is_first_clear(self, time: Moment, wanted: Moment) -> Bool {
  time >= wanted and not @covers(time) and every skipped: Moment {
    if wanted <= skipped < time { @covers(skipped) }
  }
}

pub fn Blackouts.first_clear(self, wanted: Moment) -> Moment {
  claim @is_first_clear(result, wanted)

  var time = wanted
  for window in @windows {
    if window.start <= time < window.end { time = window.end }
  }

  time
}

// The upper limit keeps every backoff far from where a Duration or a Moment would be clamped.
pub type Delay = Duration where 1ms <= it <= 8760h, "must be from 1ms to a year"

pub data Backoff { first: Delay, longest: Delay } where first <= longest

spec fn doubled(micros: Int, times: Int) -> Int {
  claim if micros >= 0 { result >= micros }

  if times <= 0 { micros } else { doubled(2 * micros, times - 1) }
}

// Returns the shortest wait that's allowed after this many attempts.
pub fn Backoff.lower_bound(self, attempts: Size) -> Delay {
  claim result.micros() == min(doubled(@first.micros(), attempts - 1), @longest.micros())

  var delay: Duration = @first, doublings = attempts - 1
  while doublings > 0 and delay < @longest {
    delay = delay * 2
    doublings -= 1
  }

  min(delay, @longest)
}

// A random draw, which says how much of the possible jitter to add.
pub const jitter_steps = 100_000
pub type Jitter = Int where 0 <= it < jitter_steps

pub fn random_jitter() -> Jitter {
  claim last Random.below(jitter_steps) returned draw and result == draw

  Random.below(jitter_steps)
}

// The shortest wait, and the jitter's share of half as long again.
pub spec fn Backoff.jittered(self, attempts: Size, jitter: Jitter) -> Duration {
  shortest = @lower_bound(attempts).micros()
  (shortest + shortest / 2 * jitter / jitter_steps) * 1us
}

// `key_life` is how long an idempotency key that got no answer may be repeated.
pub data Policy { backoff: Backoff, blackouts: Blackouts, key_life: Delay }

// When an attempt is due. `postponed_from` is the time in a blackout that it was moved from.
pub data Slot { at: Moment, postponed_from: Moment? = none }

// When the attempt would be due if there were no windows.
pub fn Slot.wanted(self) -> Moment { @postponed_from else @at }

pub fn Policy.slot_for(self, wanted: Moment) -> Slot {
  at = @blackouts.first_clear(wanted)
  Slot { at, postponed_from: if at == wanted { none } else { wanted } }
}

// Waits out the backoff from `now`, then up to half as long again, and then any blackout.
pub fn Policy.next_attempt(self, attempts: Size, now: Moment, jitter: Jitter) -> Slot {
  claim not @blackouts.covers(result.at)
  claim result.at >= now + @backoff.lower_bound(attempts)
  claim result.wanted() == now + @backoff.jittered(attempts, jitter)
  claim @blackouts.is_first_clear(result.at, result.wanted())

  // Only a blackout holds an item back for longer than its backoff and jitter.
  claim every skipped: Moment {
    if now + @backoff.lower_bound(attempts) * 3 / 2 <= skipped < result.at {
      @blackouts.covers(skipped)
    }
  }

  delay = @backoff.lower_bound(attempts)
  extra = delay.micros() / 2 * jitter / jitter_steps * 1us
  @slot_for(now + (delay + extra))
}
