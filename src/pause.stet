// Holds all the workers back while the processor isn't giving results. Without this, an outage
// would be met with a call for every item that's due, and could use up an attempt of each.
import backoff

const first_pause = 1s
const longest_pause = 5m

pub shared port Pause = PauseState { resumes_at, is_failing, note_result, note_failure }

pub type PauseState { pauses_in_a_row: Size = 0, paused_until: Moment }
  // Nothing cuts a pause short, not even a result for a call that was already in flight.
  claim every method { @paused_until >= old @paused_until }

// A run can begin in a pause that an earlier one was asked for. No call of its own has failed then.
pub fn PauseState.new(paused_until: Moment = Moment.epoch()) -> PauseState {
  claim result.resumes_at() == paused_until and not result.is_failing()

  PauseState { paused_until }
}

pub fn PauseState.resumes_at(self) -> Moment { @paused_until }

// Whether the latest call got no result.
pub fn PauseState.is_failing(self) -> Bool { @pauses_in_a_row > 0 }

pub fn PauseState.note_result(edit self) { @pauses_in_a_row = 0 }

// `at_least` is how long the processor has asked us to stay away.
pub fn PauseState.note_failure(edit self, now: Moment, at_least: Duration) {
  claim @paused_until >= now + at_least

  // Calls that were in flight together count as one failure.
  if now >= @paused_until or not @is_failing() { @pauses_in_a_row += 1 }
  pause = max(backoff.delay_after(@pauses_in_a_row, first_pause, longest_pause), at_least)
  @paused_until = max(@paused_until, now + pause)
}

test "the pause doubles up to its longest, and starts again after a result" {
  var pause = PauseState.new(), now = Moment.epoch()
  for seconds in [1, 2, 4, 8, 16, 32, 64, 128, 256, 300, 300] {
    for _ in 0..3 { pause.note_failure(now, 0s) }
    expect pause.resumes_at() == now + seconds * 1s
    now = pause.resumes_at()
  }

  pause.note_result()
  expect not pause.is_failing()
  pause.note_failure(now, 0s)
  expect pause.resumes_at() == now + 1s
}
