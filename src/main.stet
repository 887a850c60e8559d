// payment-retry ITEMS --blackouts FILE --state DIR
//
// Loads the failed items and what earlier runs recorded, runs the workers, and prints the report.
part wiring

import cli
import io
import sockets
import system
import tasks
import ./attempts
import ./board { Board, SharedBoard }
import ./failure { Failure }
import ./inputs
import ./items { Item }
import ./journal { JournalFile }
import ./loading
import ./options { Options, RunTime }
import ./pause { PauseState }
import ./processor { HttpProcessor, Processor }
import ./rate_limit { RateLimitState }
import ./report
import ./schedule { Backoff, Policy }
import ./workers

// Every call to the processor is part of an attempt, which a worker's turn has begun.
claim never uses network except [Processor.retry]
claim never uses Processor except [attempts.attempt]
claim never uses attempts.attempt except [workers.work]

// Nothing is saved by its path, which may have come to lead to a folder that another run has.
claim never uses files except [
  files.read,
  JournalFile.open,
  io.Folder.save_with,
  io.Folder.append_lines,
]

fn lock_state(folder: Path) -> JournalFile {
  JournalFile.open(folder) catch e {
    fail Failure.cannot_start(
      if e.reason is :busy { "another run is using --state" } else { "{e}" }
    )
  }
}

// A run with no time makes no calls, so it needs no processor.
fn processor_for(run_time: RunTime) -> HttpProcessor? {
  if run_time == 0s { return none }
  HttpProcessor.from_env() catch e { fail Failure.cannot_start("{e}") }
}

// The report is printed even after a signal.
fn print_report(items: [Item], format: report.Format) {
  text = report.render(items, format)
  tasks.uncanceled(forever, () => io.write_stdout(text)) catch e {
    fail Failure.cannot_write("the report is incomplete: {e}")
  }
}

fn run(options: Options) {
  // Items are loaded and worked with the operator's backoff, windows, key life and running time.
  claim before loading.load(rows, _, _, policy) {
    inputs.parse_items(_) returned rows
      and inputs.read_blackouts(options.blackouts) returned (policy.blackouts)
      and policy.backoff == Backoff { first: options.backoff, longest: options.max_backoff }
      and policy.key_life == options.key_life
  }

  claim before loading.load(_, entries, _, _) {
    inputs.read_findings(options.findings) returned entries
  }

  claim before workers.run(count, policy, _) {
    any loading.load(rows, _, _, used) returned _ {
      used == policy and count == min(options.workers, rows.size)
    }
  }

  claim before workers.run(_, _, until) {
    any Clock.now() returned now { until == now + options.run_time }
  }

  // All that's loaded goes on the board, and all that's on the board goes in the report.
  claim before Board.new(items) {
    any loading.load(_, _, _, _) returned loaded { loaded.items == items }
  }

  claim before report.render(items, _) {
    any SharedBoard.unheld(_) returned unheld { unheld == items }
  }

  // There's no report if the workers were halted, since it could lack the items that they held.
  claim before report.render(_, _) { workers.run never failed }

  // The workers begin in the pause that loading found.
  claim before PauseState.new(until) {
    any loading.load(_, _, _, _) returned loaded { loaded.paused_until == until }
  }

  // All the workers share one limit, which is the operator's rate.
  claim RateLimitState.new.calls.size <= 1
  claim before RateLimitState.new(rate) { rate == options.rate }

  // The journal isn't read until other runs are locked out.
  claim before loading.load(_, _, _, _) { lock_state(_) returned _ }

  processor = processor_for(options.run_time)
  rows = inputs.read_items(options.items)
  policy = Policy {
    backoff: Backoff { first: options.backoff, longest: options.max_backoff },
    blackouts: inputs.read_blackouts(options.blackouts),
    key_life: options.key_life,
  }

  entries = inputs.read_findings(options.findings)
  file = lock_state(options.state.path())
  loaded = loading.load(rows, entries, file, policy)
  worked = work_items(loaded, processor, file, policy, options)

  // A move comes before any other ending. It can make a save fail, and the workers can't see one
  // that follows their last save, which a copy may lack.
  if not file.is_in_place() { fail Failure.state_moved }
  match worked.halt {
    some(:not_recorded(reason)) => fail Failure.cannot_save(reason)
    some(:state_moved) => fail Failure.state_moved_back
    none => print_report(worked.items, options.report)
  }

  if worked.is_failing { fail Failure.processor_failing }
}

fn exit_code_of(options: Options) -> u8 {
  run(options) catch failed {
    return io.report(failed.exit_code(), "payment-retry: {system.unquoted_line(failed.message())}")
  }

  0
}

fn main() -> u8 {
  options = cli.read<Options>("payment-retry") catch e { return cli.report(e) }

  // After a signal, the calls in flight end and are recorded, however long that takes.
  (exit_code, received) =
    sockets.until_signal([:int, :term, :hup], forever, () => exit_code_of(options))
  if received is some(signal) { Signals.exit_with_signal(signal) }
  exit_code
}
