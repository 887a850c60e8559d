// The ways that a run can fail, and what the user is told.

pub type Failure =
  | processor_failing
  | cannot_start(message: Text)
  | cannot_write(message: Text)  // the journal as it's loaded, or the report
  | cannot_save(reason: Text)    // an attempt or its answer
  | state_moved
  | state_moved_back  // The workers stopped for a move, which was undone before the run ended.

pub fn Failure.exit_code(self) -> u8 {
  match self {
    :processor_failing => 1
    :cannot_start(_) => 2
    :cannot_write(_) | :cannot_save(_) | :state_moved | :state_moved_back => 3
  }
}

pub fn Failure.message(self) -> Text {
  match self {
    :processor_failing => "the last call to the processor got no result"
    :cannot_start(message) | :cannot_write(message) => message
    :cannot_save(reason) => "stopped, as the journal can't be written: {reason}"
    :state_moved => "stopped, as --state has been moved or replaced, or can't be reached"
    :state_moved_back => "stopped, as the journal can't be written: --state was moved"
  }
}
