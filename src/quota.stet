// Keeps a run's calls to --rate. A worker reserves room before it saves an attempt, so that it
// never has to wait with one saved. But saves take uneven times, so a call counts from its start.

// The most calls that may start in one second.
pub type Rate = Int where 1 <= it <= 100_000

// How long a call counts for. It's a little over a second, since some requests take longer than
// others to leave, and the processor counts them as they arrive.
const span = 1050ms

pub type Quota {
  rate: Rate?,                             // There's no limit if this is none.
  reserved: Size = 0,                      // These calls have room, and haven't started yet.
  recent: Deque<MonotonicTime> = Deque(),  // When the latest calls started, oldest first.
}

pub fn Quota.new(rate: Rate?) -> Quota { Quota { rate } }

fn Quota.is_full(self) -> Bool { @rate is some(rate) and @recent.size + @reserved >= rate }

fn Quota.has_room(self, now: MonotonicTime) -> Bool {
  not @is_full() or (@recent.first() is some(oldest) and now - oldest >= span)
}

// How long it is at the least until there's room for another call, unless one is canceled.
pub fn Quota.time_until_room(self, now: MonotonicTime) -> Duration {
  if @has_room(now) { return 0s }

  // A call that's only reserved will start no sooner than now.
  oldest = @recent.first() else now
  span - (now - oldest)
}

// Keeps room for one call, which the caller has to `start` or `cancel`.
pub fn Quota.reserve(edit self, now: MonotonicTime) {
  require @has_room(now)

  if @is_full() { @recent.pop_front() }
  @reserved += 1
}

pub fn Quota.start(edit self, now: MonotonicTime) {
  require @reserved > 0

  @reserved -= 1
  if @rate is not none { @recent.push_back(now) }
}

pub fn Quota.cancel(edit self) {
  require @reserved > 0

  @reserved -= 1
}
