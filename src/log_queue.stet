// Writes the workers' log on a thread of its own. A line that nobody is reading blocks its whole
// thread, and calls that were in flight on that thread would time out.
import cores
import system { LogRecord }
import tasks

// With this many lines waiting, no attempt starts. Those that are in flight can still add more.
const full_size = 100

const added = tasks.Notify.new()
const has_room = tasks.Notify.new()

pub data LogQueueState { waiting: Deque<LogLine> = Deque(), is_closed: Bool = false }

pub locked port LogQueue = LogQueueState { add, next, close, is_full, is_ready }

fn LogQueueState.add(edit self, take line: LogLine) {
  @waiting.push_back(line)
  added.wake_all()
}

fn LogQueueState.next(edit self) -> LogLine? {
  if @waiting.size == full_size { has_room.wake_all() }
  @waiting.pop_front()
}

fn LogQueueState.close(edit self) {
  @is_closed = true
  added.wake_all()
}

fn LogQueueState.is_full(self) -> Bool { @waiting.size >= full_size }
fn LogQueueState.is_ready(self) -> Bool { @is_closed or not @waiting.is_empty() }

// A log that never blocks. Provide it outside any other provider that logs.
pub data QueuedLog {}

pub QueuedLog is Log {
  forward is_enabled
  fn line(self, line: LogLine) { LogQueue.add(line) }
  fn record(self, record: LogRecord) { LogQueue.add(record.text()) }
}

// Returns false if the task is canceled.
pub fn wait_for_room() -> Bool {
  has_room.wait_until(forever, () => not LogQueue.is_full()) and not tasks.is_canceled()
}

unique type Closer {} cleanup LogQueue.close()

fn write_lines() {
  while added.wait_until(forever, () => LogQueue.is_ready()) {
    Log.line(LogQueue.next() else return)
  }
}

// Writes the queued lines while `work` runs, and returns once they're all written. Only main's own
// task can call this.
pub fn write_during<E>(work: concurrent fn() fails E) fails E {
  _ = tasks.all(
    // Core 0 is this one. A signal mustn't lose the lines of the calls that it lets finish.
    () => cores.each(2, core => if core == 1 { tasks.uncanceled(forever, write_lines) }),
    () => {
      _closer = Closer {}
      work()
    },
  )
}
