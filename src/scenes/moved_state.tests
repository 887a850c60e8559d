// A run stops if its --state is moved or replaced.
import file_details
import io
import server/scenarios {
  CommandResult, FakeResponse, Peers, run_command, set_disk_fault, start_command, wait, write_file,
}
import /src/main { with_tool, without_processor }
import ./fake_cards { Call, ScriptedCards, StrictCards, approving_cards, response_for }
import ./helpers {
  FewItems, command, two_items, with_findings, write_findings, write_last_attempts,
}

with Peers = StrictCards {}

fn approve_second_retry(call: Call, _earlier: [Call]) -> FakeResponse {
  response_for(if call.key == "a:2" { "soft_decline" } else { "approved" })
}

fn approve_first_call_slowly(_call: Call, earlier: [Call]) -> FakeResponse {
  FakeResponse {
    ..response_for("approved"),
    delay_ms: if earlier.is_empty() { 20_000 } else { 2000 },
  }
}

// The ways to put a whole copy in the place of --state. The run's own folder is then "old", unless
// it's deleted, as it is by a move to another disk.
type Move = renamed | relinked | deleted

fn Move.prepare(self) {
  if self is :relinked {
    io.make_folders("old")
    file_details.make_symlink("old", "state")
  }
}

fn Move.make(self) {
  write_file("new/journal", io.read("state/journal"))
  match self {
    :renamed => io.rename("state", "old")
    :relinked => io.remove("state")
    // A save can put the journal back before its folder is gone.
    :deleted => while io.exists("state") {
      io.remove_tree("state") catch io.Error { reason: :not_empty, .. } {}
    }
  }

  if self is :relinked {
    file_details.make_symlink("new", "state")
  } else {
    io.rename("new", "state")
  }
}

type MoveMillis = Int where 300 <= it <= 2000

test "an item that's closed in a copy of --state isn't called by a run that had the original"
    with Peers = ScriptedCards { script: approve_second_retry }, scenarios {
  move = each(Move.renamed, Move.relinked)
  with_tool(() => {
    write_file("items.csv", "id,attempts,cap\na,1,5\n")
    move.prepare()
    first = start_command("{command} --backoff 3s --for 5s")
    wait(1s)
    move.make()
    write_findings(["a,closed,,"])
    closed = run_command("{with_findings} --for 0s").stdout
    expect closed.ends_with("Given up: 1\n  a  1 of 5 attempts  closed\n")

    expect first.wait_for_exit(1m) == 3 and first.stderr().contains("--state")
    expect run_command(command) == CommandResult { stdout: closed }
    expect Peers.calls.is_empty()
  })
}

// A run takes over 2 s, so the move finds workers that are saving, calling or waiting for the rate.
test "whenever and however --state is moved, the run leaves the copy alone and stops calling" (
  move: Move,
  move_ms: MoveMillis,
  workers: FewItems,
  has_rate: Bool,
) with Peers = approving_cards(delay_ms: 1000), scenarios {
  with_tool(() => {
    write_last_attempts("ch_", 6)
    move.prepare()
    set_disk_fault(:slow(20ms))
    rate = if has_rate { " --rate 2" } else { "" }
    process = start_command("{command} --backoff 1ms --workers {workers}{rate}")
    wait(move_ms * 1ms)
    move.make()
    moved_at = Clock.now()
    copied = io.read("state/journal")

    expect process.wait_for_exit(1m) == 3 and process.stderr().contains("--state")
    expect io.read("state/journal") == copied
    expect Peers.calls.all(call => call.at < moved_at + 10ms)  // A call takes a moment to arrive.

    // The run's own folder has every answer, and no attempt that wasn't made.
    if move is not :deleted {
      report = run_command("{command} --state old --for 0s").stdout
      expect report.starts_with("Settled: {Peers.calls.size}\n")
      expect report.ends_with("Given up: 0\n")
    }
  })
}

test "a run that only saves findings fails if --state is moved meanwhile" with scenarios {
  without_processor(() => {
    write_file("items.csv", two_items)
    expect run_command("{command} --for 0s").exit_code == 0
    write_findings(["ch_1,closed,,"])
    set_disk_fault(:slow(10s))
    process = start_command("{with_findings} --for 0s")
    expect scenarios.becomes_true(5m, () => process.stderr().contains(`found="closed"`))
    set_disk_fault(:ok)
    Move.renamed.make()
    expect process.wait_for_exit(1m) == 3 and process.stdout() == ""
    expect process.stderr().contains("--state has been moved")
  })
}

// One worker's call is in flight throughout, and the other sees the move when its own call ends.
test "a run that has seen a move stops, even if --state is put back before it ends"
    with Peers = ScriptedCards { script: approve_first_call_slowly }, scenarios {
  is_put_back = each(false, true)
  with_tool(() => {
    write_last_attempts("ch_", 3)
    expect run_command("{command} --backoff 1ms --for 0s").exit_code == 0
    process = start_command("{command} --workers 2")
    wait(1s)
    io.rename("state", "old")
    wait(5s)
    if is_put_back { io.rename("old", "state") }

    expect process.wait_for_exit(1m) == 3 and process.stdout() == "" and Peers.calls.size == 2
    expect process.stderr().ends_with(
      if is_put_back {
        "stopped, as the journal can't be written: --state was moved\n"
      } else {
        "stopped, as --state has been moved or replaced, or can't be reached\n"
      }
    )
  })
}
