// payment-retry ITEMS --blackouts FILE --state DIR
//
// Loads the failed items and what earlier runs recorded, runs the workers, and prints the report.
import cli
import client
import io
import logging
import semaphore { Semaphore }
import sockets
import system
import tasks
import web { Http }
import ./attempts
import ./board { Board, SharedBoard, Work }
import ./failure { Failure }
import ./findings { Entry }
import ./inputs
import ./item_log { log_status }
import ./items { Declined, Id, Item }
import ./journal { Journal, JournalFile, SaveTurns }
import ./log_queue { LogQueue, LogQueueState, QueuedLog }
import ./options { Options, RunTime }
import ./pause { Pause, PauseState }
import ./processor { HttpProcessor, Processor }
import ./rate_limit { RateLimit, RateLimitState }
import ./report
import ./schedule { Backoff, Jitter, Policy, random_jitter }
import ./workers

// Every call to the processor is part of an attempt, which a worker's turn has begun.
claim never uses network except [Processor.retry]
claim never uses Processor except [attempts.attempt]
claim never uses attempts.attempt except [workers.work]

// Nothing is saved by its path, which may have come to lead to a folder that another run has.
claim never uses files except [
  files.read,
  JournalFile.open,
  io.Folder.save_with,
  io.Folder.append_lines,
]

fn lock_state(folder: Path) -> JournalFile {
  JournalFile.open(folder) catch e {
    fail Failure.cannot_start(
      if e.reason is :busy { "another run is using --state" } else { "{e}" }
    )
  }
}

fn fail_if_moved(file: JournalFile) {
  if not file.is_in_place() {
    fail Failure.cannot_write("stopped, as --state has been moved or replaced, or can't be reached")
  }
}

spec fn keeps_backoff(item: Item, earlier: Item) -> Bool {
  :due(picked) = earlier.status else return true
  item.status == earlier.status
    or item.status is :given_up(_)
    or (item.status is :due(slot) and slot.at >= slot.wanted() >= picked.wanted())
}

// Whether `item` has forgotten nothing that an earlier run recorded of it.
spec fn carries_on(item: Item, earlier: Item) -> Bool {
  if earlier.status is :settled | :given_up(_) {
    item == earlier
  } else {
    item.id == earlier.id
      and item.attempts >= earlier.attempts
      and item.retry_after == earlier.retry_after
      and (item.open_attempt, item.open_since) == (earlier.open_attempt, earlier.open_since)
      and (item.attempts > earlier.attempts or keeps_backoff(item, earlier))
  }
}

spec fn keeps_all(kept: Map<Id, Item>, recorded: Map<Id, Item>) -> Bool {
  every id, earlier in recorded { kept.get(id) is some(item) and carries_on(item, earlier) }
}

spec fn is_item_for(item: Item, row: Declined) -> Bool {
  item.id == row.id
    and item.status is not :in_flight
    and (item.status is not :due(_) or (item.attempts >= row.attempts and item.cap == row.cap))
}

spec fn is_fresh(now: Moment, jitter: Jitter) -> Bool {
  Clock.now() returned now and last random_jitter() returned jitter
}

fn latest_retry_after(items: Map<Id, Item>) -> Moment {
  claim every _, item in items {
    if item.retry_after is some(asked) { asked <= result }
  }

  claim result == Moment.epoch() or any _, item in items { item.retry_after == result }

  var latest = Moment.epoch()
  for _, item in items {
    if item.retry_after is some(asked) { latest = max(latest, asked) }
  }

  latest
}

data Loaded { items: List<Item>, paused_until: Moment }

// Items that are only in the journal stay there, in case a later file lists them again.
fn load(rows: [Declined], entries: [Entry], file: JournalFile, policy: Policy) -> Loaded {
  // Each row gives one item, and one that can be attempted keeps to the row's count and cap.
  claim if succeeds {
    result.items.size == rows.size
      and every at, item in result.items { is_item_for(item, rows[at]) }
  }

  // The findings are applied to the journal as it was read.
  claim before findings.apply(given, state, listed, used, now) {
    last JournalFile.read(_) returned recorded
      and (given, state, listed, used) == (entries, recorded, rows, policy)
      and Clock.now() returned now
  }

  // Neither the run nor the new journal forgets anything that the findings left.
  claim if succeeds {
    last findings.apply returned amended and every item in result.items {
      if amended.get(item.id) is some(earlier) { carries_on(item, earlier) }
    }
  }

  claim before JournalFile.rewrite(_, kept) {
    last findings.apply returned amended and keeps_all(kept, amended)
  }

  claim if succeeds { JournalFile.rewrite returned _ }

  // An item that's closed, by these findings or by earlier ones, is saved and loaded as closed.
  claim before JournalFile.rewrite(_, kept) {
    findings.closes_all(entries, kept)
      and last JournalFile.read(_) returned recorded
      and every id, earlier in recorded {
        if earlier.is_closed() { kept.get(id) is some(item) and item.is_closed() }
      }
  }

  claim if succeeds {
    last JournalFile.read(_) returned recorded and every item in result.items {
      if (recorded.get(item.id) is some(earlier) and earlier.is_closed())
          or any entry in entries { entry.id == item.id and entry.finding is :closed } {
        item.is_closed()
      }
    }
  }

  // Every recorded Retry-After counts, even if its item is finished or isn't in the file.
  claim if succeeds {
    last JournalFile.read(_) returned recorded and every _, item in recorded {
      if item.retry_after is some(asked) { asked <= result.paused_until }
    }
  }

  // A backoff that starts here counts from the clock's time, with a draw of jitter for each item.
  claim before Item.new(_, used, now, jitter) { used == policy and is_fresh(now, jitter) }
  claim before Item.resume(_, _, used, now, jitter) { used == policy and is_fresh(now, jitter) }

  // No item is left due with a key that's already too old.
  claim if succeeds {
    any Clock.now() returned now {
      every item in result.items {
        item.status is not :due(_) or not item.is_key_too_old(policy, now)
      }
    }
  }

  recorded = file.read() catch e {
    fail Failure.cannot_start(match e {
      journal.Damaged(damage) => "line {damage.line} of the journal in --state is damaged"
      io.Error(reason) => "{reason}"
    })
  }

  now = Clock.now()
  paused_until = latest_retry_after(recorded)
  var saved = findings.apply(entries, recorded, rows, policy, now) catch e {
    fail Failure.cannot_start("--findings: {e}")
  }

  var loaded = List<Item>()
  spec amended = saved
  for done, row in rows {
    invariant every id, item in saved { item.id == id }
    invariant keeps_all(saved, amended)
    invariant loaded.size == done and every at, item in loaded { is_item_for(item, rows[at]) }
    invariant every item in loaded {
      if amended.get(item.id) is some(earlier) { carries_on(item, earlier) }
    }

    jitter = random_jitter()
    earlier = saved.get(row.id)
    var item = earlier else Item.new(row, policy, now, jitter)
    item.resume(row, policy, now, jitter)
    _ = item.expire(policy, now)
    if earlier?.status != item.status { log_status(item) }
    saved[row.id] = item
    loaded.push(item)
  }

  file.rewrite(saved) catch e { fail Failure.cannot_write("{e}") }
  if paused_until > now {
    logging.info("waiting for a Retry-After", [("until", "{paused_until}")])
  }

  Loaded { items: loaded, paused_until }
}

// A run with no time makes no calls, so it needs no processor.
fn processor_for(run_time: RunTime) -> HttpProcessor? {
  if run_time == 0s { return none }
  HttpProcessor.from_env() catch e { fail Failure.cannot_start("{e}") }
}

fn run(options: Options) {
  // Items are loaded and worked with the operator's backoff, windows, key life and running time.
  claim before load(rows, _, _, policy) {
    inputs.parse_items(_) returned rows
      and inputs.read_blackouts(options.blackouts) returned (policy.blackouts)
      and policy.backoff == Backoff { first: options.backoff, longest: options.max_backoff }
      and policy.key_life == options.key_life
  }

  claim before load(_, entries, _, _) { inputs.read_findings(options.findings) returned entries }

  claim before workers.run(count, policy, _) {
    any load(rows, _, _, used) returned _ {
      used == policy and count == min(options.workers, rows.size)
    }
  }

  claim before workers.run(_, _, until) {
    any Clock.now() returned now { until == now + options.run_time }
  }

  // All that's loaded goes on the board, and all that's on the board goes in the report.
  claim before Board.new(items) {
    any load(_, _, _, _) returned loaded { loaded.items == items }
  }

  claim before report.render(items, _) {
    any SharedBoard.unheld(_) returned unheld { unheld == items }
  }

  // The workers begin in the pause that loading found.
  claim before PauseState.new(until) {
    any load(_, _, _, _) returned loaded { loaded.paused_until == until }
  }

  // All the workers share one limit, which is the operator's rate.
  claim RateLimitState.new.calls.size <= 1
  claim before RateLimitState.new(rate) { rate == options.rate }

  // The journal isn't read until other runs are locked out.
  claim before load(_, _, _, _) { lock_state(_) returned _ }

  processor = processor_for(options.run_time)
  rows = inputs.read_items(options.items)
  policy = Policy {
    backoff: Backoff { first: options.backoff, longest: options.max_backoff },
    blackouts: inputs.read_blackouts(options.blackouts),
    key_life: options.key_life,
  }

  entries = inputs.read_findings(options.findings)
  file = lock_state(options.state.path())
  Loaded { items, paused_until } = load(rows, entries, file, policy)
  board = SharedBoard { board: Board.new(items) }
  with Work = take board, Pause = PauseState.new(paused_until), LogQueue = LogQueueState {} {
    if processor is some(http) {
      until = Clock.now() + options.run_time
      log_queue.write_during(() => {
        // The default HTTP pool would write its lines straight to the log, and could block there.
        with Log = QueuedLog {},
            SaveTurns = Semaphore.new(1),
            Journal = file,
            Http = client.new_pool(),
            Processor = http,
            RateLimit = RateLimitState.new(options.rate) {
          workers.run(min(options.workers, rows.size), policy, until)
        }
      }) catch e {
        fail_if_moved(file)
        fail Failure.cannot_write("stopped, as the journal can't be written: {e.reason}")
      }
    }

    // What was saved last, even a finding, may be missing from a copy.
    fail_if_moved(file)

    // The report is printed even after a signal.
    text = report.render(Work.unheld(), options.report)
    tasks.uncanceled(forever, () => io.write_stdout(text)) catch e {
      fail Failure.cannot_write("the report is incomplete: {e}")
    }

    if Pause.is_failing() { fail Failure.processor_failing }
  }
}

fn exit_code_of(options: Options) -> u8 {
  run(options) catch failed {
    return io.report(failed.exit_code(), "payment-retry: {system.unquoted_line(failed.message())}")
  }

  0
}

fn main() -> u8 {
  options = cli.read<Options>("payment-retry") catch e { return cli.report(e) }

  // After a signal, the calls in flight end and are recorded, however long that takes.
  (exit_code, received) =
    sockets.until_signal([:int, :term, :hup], forever, () => exit_code_of(options))
  if received is some(signal) { Signals.exit_with_signal(signal) }
  exit_code
}
