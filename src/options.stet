// The command line. The comments on Options are the text of --help.
import cli
import ./rate_limit { Rate }
import ./report
import ./schedule { Delay }

// Retries declined card charges at PROCESSOR_URL, with PROCESSOR_TOKEN, and reports on them.
pub data Options {
  items: cli.File,                // a CSV file with the columns id, attempts and cap
  blackouts: Files,               // CSV files with the columns start and end
  state: cli.File,                // the folder that keeps attempt counts between runs
  workers: WorkerCount = 4,       // how many items to work on at once
  rate: Rate?,                    // send the processor at most this many calls in any one second
  run_time: RunTime = 8h,         // start no attempt after this long
  backoff: Delay = 15m,           // the shortest wait after a first attempt, which then doubles
  max_backoff: Delay = 24h,       // where the doubling stops
  key_life: Delay = 23h,          // repeat no unanswered idempotency key that's this old
  findings: List<cli.File>,       // CSV files with the columns id, finding, key and attempts
  report: report.Format = :text,  // how to print the report
} where backoff <= max_backoff, "--backoff is longer than --max-backoff"

pub Options is cli.Cli {
  items as "ITEMS"
  blackouts as "--blackouts FILE"
  state as "--state DIR"
  rate as "--rate N"
  run_time as "--for"
  findings as "--findings FILE"
  report as "--report"
}

pub type Files = List<cli.File> where it.size > 0
pub type WorkerCount = Int where it >= 1
pub type RunTime = Duration where it >= 0s, "can't be negative"
