// The ways that a run can fail, and what the user is told.

pub type Failure = processor_failing | cannot_start(Text) | cannot_write(Text)

pub fn Failure.exit_code(self) -> u8 {
  match self {
    :processor_failing => 1
    :cannot_start(_) => 2
    :cannot_write(_) => 3
  }
}

pub fn Failure.message(self) -> Text {
  match self {
    :processor_failing => "the last call to the processor got no result"
    :cannot_start(reason) | :cannot_write(reason) => reason
  }
}
