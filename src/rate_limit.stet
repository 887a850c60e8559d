// Keeps a run's calls to --rate. A worker reserves room before it saves an attempt, so that it
// never has to wait with one saved. The processor may read a call at any time until it answers, so
// the call keeps that room until a second after it ends.

// The most calls that the processor may read in one second.
pub type Rate = Int where 1 <= it <= 100_000

// How long a call counts for once it has ended. It's a little over a second, in case the
// processor's clock is coarser or slower than ours.
const span = 1050ms

pub type Wait = Duration where it >= 0s

pub shared port RateLimit = RateLimitState { time_until_room, reserve, start, end, cancel }

pub type RateLimitState {
  rate: Rate?,         // There's no limit if this is none.
  reserved: Size = 0,  // These calls have room, and haven't started yet.
  in_flight: Size = 0,
  recent: Deque<MonotonicTime> = Deque(),  // When the latest calls ended, oldest first.
  latest: MonotonicTime = MonotonicTime.distant_past(),  // The last time that it was given.
  forgotten: ProofOnly<List<MonotonicTime>> = proof_only([]),  // The ends before `recent`.
  // When each call started, if there's a rate.
  starts: ProofOnly<List<MonotonicTime>> = proof_only([]),
}
  // No more calls than the rate are in flight during any part of one second. Those are the calls
  // that have started by its end, less those that ended before it began.
  claim if @rate is some(rate) {
    every from: MonotonicTime {
      @starts.count(at => at - from <= 1s) - @ends().count(at => at < from) <= rate
    }
  }

  // No span of one second, even with both its ends, holds more starts than the rate.
  claim if @rate is some(rate) {
    every from: MonotonicTime { @starts.count(at => 0s <= at - from <= 1s) <= rate }
  }

  claim if @rate is some(rate) { @recent.size + @in_flight + @reserved <= rate }
  claim if @rate is not none { @starts.size == @ends().size + @in_flight }
  claim every from: MonotonicTime {
    @ends().count(at => at < from) <= @starts.count(at => at < from)
  }
  claim every at in @starts { at <= @latest }
  claim every at in @forgotten { @latest - at >= span }
  claim every at in @recent.items() { at <= @latest }
  claim @recent.items().is_sorted()
  claim every method { @rate == old @rate }
  claim every method except [start] { @starts == old @starts }
  claim every method except [end] { @ends() == (old self).ends() }

// When each of the run's calls ended, if there's a rate.
spec fn RateLimitState.ends(self) -> [MonotonicTime] { @forgotten + @recent.items() }

pub fn RateLimitState.new(rate: Rate?) -> RateLimitState {
  claim result.rate == rate
    and result.reserved == 0
    and result.in_flight == 0
    and result.starts.is_empty()

  RateLimitState { rate }
}

fn RateLimitState.is_full(self) -> Bool {
  @rate is some(rate) and @recent.size + @in_flight + @reserved >= rate
}

fn RateLimitState.has_room(self, now: MonotonicTime) -> Bool {
  not @is_full() or (@recent.first() is some(oldest) and now - oldest >= span)
}

// How long it is at the least until there's room for another call, unless one is canceled.
pub fn RateLimitState.time_until_room(self, now: MonotonicTime) -> Wait {
  require now >= @latest
  claim result <= 1050ms and (result == 0s) == @has_room(now)

  // A call waits only while a whole rate's worth are reserved or in flight, or ended under 1.05 s
  // before.
  claim if result > 0s {
    @rate is some(rate)
      and @reserved + @in_flight + @ends().count(at => now - at + result <= 1050ms) >= rate
  }

  if @has_room(now) { return 0s }

  // A call that's reserved or in flight will end no sooner than now.
  oldest = @recent.first() else now
  wait = span - (now - oldest)
  prove @recent.items().count(at => now - at + wait <= span) == @recent.size
  wait
}

// Keeps room for one call, which the caller has to `start` and `end`, or `cancel`.
pub fn RateLimitState.reserve(edit self, now: MonotonicTime) {
  require now >= @latest and @has_room(now)
  claim @reserved == old @reserved + 1

  if @is_full() and @recent.pop_front() is some(oldest) {
    @forgotten = proof_only(@forgotten + [oldest])
  }

  @reserved += 1
  @latest = now
}

pub fn RateLimitState.start(edit self, now: MonotonicTime) {
  require now >= @latest and @reserved > 0
  claim @reserved == old @reserved - 1 and @in_flight == old @in_flight + 1
  claim if @rate is not none { @starts == old @starts + [now] }

  if @rate is not none { @starts = proof_only(@starts + [now]) }
  @reserved -= 1
  @in_flight += 1
  @latest = now

  // If this start is in a second, every call that's been forgotten ended before that second.
  prove if @rate is some(rate) {
    every from: MonotonicTime {
      if now - from <= 1s { @starts.size - @ends().count(at => at < from) <= rate }
    }
  }
}

pub fn RateLimitState.end(edit self, now: MonotonicTime) {
  require now >= @latest and @in_flight > 0
  claim @reserved == old @reserved and @in_flight == old @in_flight - 1
  claim if @rate is not none { @ends() == (old self).ends() + [now] }

  if @rate is not none { @recent.push_back(now) }
  @in_flight -= 1
  @latest = now
}

pub fn RateLimitState.cancel(edit self) {
  require @reserved > 0
  claim @reserved == old @reserved - 1

  @reserved -= 1
}
