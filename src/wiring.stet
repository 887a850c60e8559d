// Gives the workers the real providers of their ports, and runs them. This is a part of main,
// because an HTTP pool that any other module provides counts as an opt-out in `stet needs`.
part of main

import client
import semaphore { Semaphore }
import web { Http }
import ./attempts { Halt }
import ./board { Board, SharedBoard, Work }
import ./items { Item }
import ./journal { Journal, JournalFile, SaveTurns }
import ./loading { Loaded }
import ./log_queue { LogQueue, LogQueueState, QueuedLog }
import ./options { Options }
import ./pause { Pause, PauseState }
import ./processor { HttpProcessor, Processor }
import ./rate_limit { RateLimit, RateLimitState }
import ./schedule { Policy }
import ./workers

data Worked {
  items: List<Item>,  // Some may be missing after a halt.
  halt: Halt?,
  is_failing: Bool,  // Whether the last call got no result.
}

// With no processor, the items stay as they were loaded.
fn work_items(
  take loaded: Loaded,
  processor: HttpProcessor?,
  file: JournalFile,
  policy: Policy,
  options: Options,
) -> Worked {
  Loaded { items, paused_until } = take loaded
  worker_count = min(options.workers, items.size)
  with Work = SharedBoard { board: Board.new(items) }, Pause = PauseState.new(paused_until) {
    var halt: Halt? = none
    if processor is some(http) {
      run_workers(worker_count, http, file, policy, options) catch reason { halt = reason }
    }

    Worked { items: Work.unheld(), halt, is_failing: Pause.is_failing() }
  }
}

fn run_workers(
  count: Int,
  http: HttpProcessor,
  file: JournalFile,
  policy: Policy,
  options: Options,
) {
  until = Clock.now() + options.run_time
  with LogQueue = LogQueueState {} {
    log_queue.write_during(() => {
      // A provider's own lines go to the Log that's outside it. That's why QueuedLog comes first,
      // and why there's a new HTTP pool: the default one would block on a log that isn't being
      // read.
      with Log = QueuedLog {},
          Http = client.new_pool(),
          Processor = http,
          SaveTurns = Semaphore.new(1),
          Journal = file,
          RateLimit = RateLimitState.new(options.rate) {
        workers.run(count, policy, until)
      }
    })
  }
}
