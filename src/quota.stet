// Keeps a run's calls to --rate. A worker reserves room before it saves an attempt, so that it
// never has to wait with one saved. But saves take uneven times, so a call counts from its start.

// The most calls that may start in one second.
pub type Rate = Int where 1 <= it <= 100_000

// How long a call counts for. It's a little over a second, since some requests take longer than
// others to leave, and the processor counts them as they arrive.
const span = 1050ms

pub type Wait = Duration where it >= 0s

pub type Quota {
  rate: Rate?,  // There's no limit if this is none.
  reserved: Size = 0,  // These calls have room, and haven't started yet.
  recent: Deque<MonotonicTime> = Deque(),  // When the latest calls started, oldest first.
  latest: MonotonicTime = MonotonicTime.distant_past(),  // The last time that it was given.
  forgotten: ProofOnly<List<MonotonicTime>> = proof_only([]),  // The starts before `recent`.
}
  // No span of one second, even with both its ends, holds more starts than the rate.
  claim if @rate is some(rate) {
    every from: MonotonicTime { @starts().count(at => 0s <= at - from <= 1s) <= rate }
  }

  claim if @rate is some(rate) { @recent.size + @reserved <= rate }
  claim every at in @forgotten { @latest - at >= span }
  claim every at in @recent.items() { at <= @latest }
  claim @recent.items().is_sorted()
  claim every method { @rate == old @rate }
  claim every method except [start] { @starts() == (old self).starts() }

// When each of the run's calls started, if there's a rate.
spec fn Quota.starts(self) -> [MonotonicTime] { @forgotten + @recent.items() }

pub fn Quota.new(rate: Rate?) -> Quota {
  claim result.rate == rate and result.reserved == 0 and result.starts().is_empty()

  Quota { rate }
}

fn Quota.is_full(self) -> Bool { @rate is some(rate) and @recent.size + @reserved >= rate }

fn Quota.has_room(self, now: MonotonicTime) -> Bool {
  not @is_full() or (@recent.first() is some(oldest) and now - oldest >= span)
}

// How long it is at the least until there's room for another call, unless one is canceled.
pub fn Quota.time_until_room(self, now: MonotonicTime) -> Wait {
  require now >= @latest
  claim result <= 1050ms and (result == 0s) == @has_room(now)

  // A call waits only while a whole rate's worth are reserved, or started under 1.05 s before.
  claim if result > 0s {
    @rate is some(rate) and @reserved + @starts().count(at => now - at + result <= 1050ms) >= rate
  }

  if @has_room(now) { return 0s }

  // A call that's only reserved will start no sooner than now.
  oldest = @recent.first() else now
  wait = span - (now - oldest)
  prove @recent.items().count(at => now - at + wait <= span) == @recent.size
  wait
}

// Keeps room for one call, which the caller has to `start` or `cancel`.
pub fn Quota.reserve(edit self, now: MonotonicTime) {
  require now >= @latest and @has_room(now)
  claim @reserved == old @reserved + 1

  if @is_full() and @recent.pop_front() is some(oldest) {
    @forgotten = proof_only(@forgotten + [oldest])
  }

  @reserved += 1
  @latest = now
}

pub fn Quota.start(edit self, now: MonotonicTime) {
  require now >= @latest and @reserved > 0
  claim @reserved == old @reserved - 1
  claim if @rate is not none { @starts() == (old self).starts() + [now] }

  if @rate is not none { @recent.push_back(now) }
  @reserved -= 1
  @latest = now
}

pub fn Quota.cancel(edit self) {
  require @reserved > 0
  claim @reserved == old @reserved - 1

  @reserved -= 1
}
