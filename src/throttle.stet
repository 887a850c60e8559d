// Holds all the workers back while the processor isn't giving results. Without this, an outage
// would be met with a call for every item that's due, and could use up an attempt of each.
import backoff

const first_pause = 1s
const longest_pause = 5m

pub shared port Pace = Throttle { resumes_at, is_failing, note_result, note_failure }

pub type Throttle { pauses_in_a_row: Size = 0, paused_until: Moment }
  // Nothing cuts a pause short, not even a result for a call that was already in flight.
  claim every method { @paused_until >= old @paused_until }

// A run can begin in a pause that an earlier one was asked for. No call of its own has failed then.
pub fn Throttle.new(paused_until: Moment = Moment.epoch()) -> Throttle {
  claim result.resumes_at() == paused_until and not result.is_failing()

  Throttle { paused_until }
}

pub fn Throttle.resumes_at(self) -> Moment { @paused_until }

// Whether the latest call got no result.
pub fn Throttle.is_failing(self) -> Bool { @pauses_in_a_row > 0 }

pub fn Throttle.note_result(edit self) { @pauses_in_a_row = 0 }

// `at_least` is how long the processor has asked us to stay away.
pub fn Throttle.note_failure(edit self, now: Moment, at_least: Duration) {
  claim @paused_until >= now + at_least

  // Calls that were in flight together count as one failure.
  if now >= @paused_until or not @is_failing() { @pauses_in_a_row += 1 }
  pause = max(backoff.delay_after(@pauses_in_a_row, first_pause, longest_pause), at_least)
  @paused_until = max(@paused_until, now + pause)
}

test "the pause doubles up to its longest, and starts again after a result" {
  var throttle = Throttle.new(), now = Moment.epoch()
  for seconds in [1, 2, 4, 8, 16, 32, 64, 128, 256, 300, 300] {
    for _ in 0..3 { throttle.note_failure(now, 0s) }
    expect throttle.resumes_at() == now + seconds * 1s
    now = throttle.resumes_at()
  }

  throttle.note_result()
  expect not throttle.is_failing()
  throttle.note_failure(now, 0s)
  expect throttle.resumes_at() == now + 1s
}
