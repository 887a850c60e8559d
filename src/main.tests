// Runs the real main on a simulated machine, whose clock starts just after 09:00 UTC on 2027-03-01.
// The other tests that do so are in scenes/, with a file for each subject.
import file_details
import unix
import server/scenarios {
  CommandResult, FakeResponse, Peers, peer_address, power_loss, read_file, run_command,
  set_disk_fault, set_peer, start_command, wait, write_file,
}
import ./scenes/fake_cards { Call, ScriptedCards, StrictCards, approving_cards, response_for }
import ./scenes/helpers {
  FewItems, command, final_report, items_file, two_items, with_findings, write_findings,
  write_journal, write_last_attempts,
}

with Peers = StrictCards {}

pub fn with_tool(scene: fn()) {
  scenarios.run(
    main,
    autostart: false,
    settings: ["PROCESSOR_URL={peer_address("cards")}", "PROCESSOR_TOKEN=secret"],
    files: [("items.csv", items_file), ("blackouts.csv", "start,end\n")],
    scene,
  )
}

// Neither PROCESSOR_URL nor PROCESSOR_TOKEN is set, and one window lasts until 2072.
pub fn without_processor(scene: fn()) {
  windows = "start,end\n2020-01-01T00:00:00Z,2072-01-01T00:00:00Z\n"
  scenarios.run(main, autostart: false, files: [("blackouts.csv", windows)], scene)
}

test "a batch is worked to its end, and a second run only reports" with scenarios {
  with_tool(() => {
    first = run_command(command)
    expect first.exit_code == 0 and first.stdout == final_report
    expect first.stderr.contains(`attempt item="paid" outcome="approved" attempts=2 cap=4`)
    expect first.stderr.contains(`given up item="broke" reason="reached_cap" attempts=3 cap=3`)
    expect run_command(command) == CommandResult { stdout: final_report }
    expect Peers.calls.size == 4
  })
}

test "short runs don't put an item's time off" with scenarios {
  with_tool(() => {
    first = run_command("{command} --for 0s")
    wait(5m)
    expect run_command("{command} --for 0s").stdout == first.stdout
  })
}

test "an item that's left out of the file isn't attempted or forgotten" with scenarios {
  with_tool(() => {
    expect run_command("{command} --for 30m").stdout.contains("Still due: 1")
    write_file("items.csv", "id,attempts,cap\n")
    expect run_command(command).stdout == "Settled: 0\nStill due: 0\nGiven up: 0\n"
    expect Peers.calls.size == 3

    write_file("items.csv", items_file)
    expect run_command(command).stdout == final_report
  })
}

test "a second run can't use the state while the first does" with scenarios {
  with_tool(() => {
    first = start_command(command)
    wait(1m)
    expect run_command(command)
      == CommandResult { exit_code: 2, stderr: "payment-retry: another run is using --state\n" }
    expect first.wait_for_exit(8h) == 0
  })
}

// The fake processor checks the cap and the keys at every call.
test "whatever fails, a later run finishes the batch within its caps" with scenarios {
  with_tool(() => {
    _ = simulate(() => run_command(command))
    ended = run_command("{command} --for 48h")
    expect ended.exit_code == 0 and ended.stdout.contains("Still due: 0")

    // A card that was charged is never reported as if it wasn't.
    expect ended.stdout.starts_with("Settled: 1\n  paid")
      or ended.stdout.lines().any(line => line.starts_with("  paid") and line.contains("MAY HAVE"))
  })
}

test "whatever fails in a later run, it forgets no attempt of the first" with scenarios {
  with_tool(() => {
    expect run_command("{command} --for 30m").exit_code == 0 and Peers.calls.size == 3
    _ = simulate(() => run_command("{command} --for 0s"))
    power_loss()
    expect run_command(command).stdout == final_report and Peers.calls.size == 4
  })
}

test "a run that follows a torn write leaves a journal that can be read" with scenarios {
  with_tool(() => {
    expect run_command("{command} --for 0s").exit_code == 0
    journal = read_file("state/journal") else panic("the run wrote it")
    write_file("state/journal", journal + `0a1b2c3d {"id`)
    expect run_command(command).stdout == final_report
    expect run_command(command) == CommandResult { stdout: final_report }
  })
}

test "a full disk stops the run before its next call" with scenarios {
  with_tool(() => {
    process = start_command(command)
    wait(1m)
    set_disk_fault(:full)
    expect process.wait_for_exit(8h) == 3 and Peers.calls.is_empty()
    expect process.stderr().contains("the journal can't be written")
    set_disk_fault(:ok)
    expect run_command(command).stdout == final_report
  })
}

test "a signal lets the calls in flight finish, and the report is still printed" with scenarios {
  with_tool(() => {
    set_peer("cards", :slow(24s))  // The limit for a call is 25 s.
    process = start_command("{command} --backoff 1s")
    wait(3s)
    (signal, exit_code) =
      each((unix.SignalKind.int, 130), (unix.SignalKind.term, 143), (unix.SignalKind.hup, 129))
    process.signal(signal)
    expect process.wait_for_exit(1m) == exit_code
    expect process.stdout().starts_with("Settled: 1\n  paid  2 of 4 attempts\nStill due: 1\n")
    expect Peers.calls.size == 3 and not process.stdout().contains("MAY HAVE")
  })
}

test "an unanswered key from an older journal is too old, for good" with scenarios {
  without_processor(() => {
    write_file("items.csv", "id,attempts,cap\nch_1,1,5\nch_2,1,5\nch_3,1,5\nch_4,1,5\nch_5,1,2\n")
    write_journal([
      `fe38559e {"id":"ch_1","attempts":3,"cap":5,"status":{"due":{"at":"2027-01-05T10:00:00Z"}},"open_attempt":2,"is_suspect":true}`,
      `4393df78 {"id":"ch_2","attempts":2,"cap":5,"status":"in_flight","open_attempt":2,"is_suspect":false}`,
      `c9810840 {"id":"ch_3","attempts":2,"cap":5,"status":{"due":{"at":"2027-01-05T10:00:00Z"}},"is_suspect":false}`,
      `58f547d4 {"id":"ch_4","attempts":2,"cap":5,"status":"settled","is_suspect":false}`,
      `0196d753 {"id":"ch_5","attempts":2,"cap":2,"status":{"given_up":"reached_cap"},"open_attempt":2,"is_suspect":true}`,
    ])

    first = run_command("{command} --for 0s")
    expect first.exit_code == 0
    expect first.stdout == """
      Settled: 1
        ch_4  2 of 5 attempts
      Still due: 1
        ch_3  2 of 5 attempts  next at 2072-01-01T00:00:00.000Z, after a blackout
      Given up: 3
        ch_1  3 of 5 attempts  key too old, MAY HAVE BEEN CHARGED: no answer for key ch_1:2
        ch_2  2 of 5 attempts  key too old, MAY HAVE BEEN CHARGED: no answer for key ch_2:2
        ch_5  2 of 2 attempts  reached its cap, MAY HAVE BEEN CHARGED: no answer for key ch_5:2

      """

    write_file("items.csv", "id,attempts,cap\nch_1,1,9\nch_2,1,9\n")
    second = run_command("{command} --for 0s --key-life 8000h")
    expect second.exit_code == 0
    expect second.stdout == """
      Settled: 0
      Still due: 0
      Given up: 2
        ch_1  3 of 5 attempts  key too old, MAY HAVE BEEN CHARGED: no answer for key ch_1:2
        ch_2  2 of 5 attempts  key too old, MAY HAVE BEEN CHARGED: no answer for key ch_2:2

      """
  })
}

test "a save that takes over a minute doesn't stop the run"
    with Peers = approving_cards(delay_ms: 200), scenarios {
  with_tool(() => {
    write_last_attempts("ch_", 4)
    process = start_command("{command} --backoff 1s")
    wait(500ms)
    set_disk_fault(:slow(61s))
    expect process.wait_for_exit(1h) == 0
    expect process.stdout().starts_with("Settled: 4\n") and Peers.calls.size == 4
  })
}

type SyncSeconds = Int where 1 <= it <= 200

test "however slow the disk is, and even after a signal, every approval is saved and reported" (
  sync_seconds: SyncSeconds,
  workers: FewItems,
  is_interrupted: Bool,
) with Peers = approving_cards(delay_ms: 5000), scenarios {
  with_tool(() => {
    write_last_attempts("ch_", 6)
    process = start_command("{command} --backoff 1ms --workers {workers}")
    wait(2s)
    set_disk_fault(:slow(sync_seconds * 1s))
    if is_interrupted { process.signal(:term) }
    expect process.wait_for_exit(8h) == if is_interrupted { 143 } else { 0 }
    expect Peers.calls.size == if is_interrupted { workers } else { 6 }
    expect process.stdout().starts_with("Settled: {Peers.calls.size}\n")
    expect not process.stderr().contains("waiting for the lock")

    set_disk_fault(:ok)
    expect run_command("{command} --for 0s").stdout == process.stdout()
  })
}

fn approve_second_retry(call: Call, _earlier: [Call]) -> FakeResponse {
  response_for(if call.key == "a:2" { "soft_decline" } else { "approved" })
}

// The ways to put a whole copy in the place of --state. The run's own folder is then "old", unless
// it's deleted, as it is by a move to another disk.
type Move = renamed | relinked | deleted

fn Move.prepare(self) {
  if self is :relinked {
    io.make_folders("old")
    file_details.make_symlink("old", "state")
  }
}

fn Move.make(self) {
  write_file("new/journal", io.read("state/journal"))
  match self {
    :renamed => io.rename("state", "old")
    :relinked => io.remove("state")
    // A save can put the journal back before its folder is gone.
    :deleted => while io.exists("state") {
      io.remove_tree("state") catch io.Error { reason: :not_empty, .. } {}
    }
  }

  if self is :relinked {
    file_details.make_symlink("new", "state")
  } else {
    io.rename("new", "state")
  }
}

test "an item that's closed in a copy of --state isn't called by a run that had the original"
    with Peers = ScriptedCards { script: approve_second_retry }, scenarios {
  move = each(Move.renamed, Move.relinked)
  with_tool(() => {
    write_file("items.csv", "id,attempts,cap\na,1,5\n")
    move.prepare()
    first = start_command("{command} --backoff 3s --for 5s")
    wait(1s)
    move.make()
    write_findings(["a,closed,,"])
    closed = run_command("{with_findings} --for 0s").stdout
    expect closed.ends_with("Given up: 1\n  a  1 of 5 attempts  closed\n")

    expect first.wait_for_exit(1m) == 3 and first.stderr().contains("--state")
    expect run_command(command) == CommandResult { stdout: closed }
    expect Peers.calls.is_empty()
  })
}

type MoveMillis = Int where 300 <= it <= 2000

// A run takes over 2 s, so the move finds workers that are saving, calling or waiting for the rate.
test "whenever and however --state is moved, the run leaves the copy alone and stops calling" (
  move: Move,
  move_ms: MoveMillis,
  workers: FewItems,
  has_rate: Bool,
) with Peers = approving_cards(delay_ms: 1000), scenarios {
  with_tool(() => {
    write_last_attempts("ch_", 6)
    move.prepare()
    set_disk_fault(:slow(20ms))
    rate = if has_rate { " --rate 2" } else { "" }
    process = start_command("{command} --backoff 1ms --workers {workers}{rate}")
    wait(move_ms * 1ms)
    move.make()
    moved_at = Clock.now()
    copied = io.read("state/journal")

    expect process.wait_for_exit(1m) == 3 and process.stderr().contains("--state")
    expect io.read("state/journal") == copied
    expect Peers.calls.all(call => call.at < moved_at + 10ms)  // A call takes a moment to arrive.

    // The run's own folder has every answer, and no attempt that wasn't made.
    if move is not :deleted {
      report = run_command("{command} --state old --for 0s").stdout
      expect report.starts_with("Settled: {Peers.calls.size}\n")
      expect report.ends_with("Given up: 0\n")
    }
  })
}

test "a run that only saves findings fails if --state is moved meanwhile" with scenarios {
  without_processor(() => {
    write_file("items.csv", two_items)
    expect run_command("{command} --for 0s").exit_code == 0
    write_findings(["ch_1,closed,,"])
    set_disk_fault(:slow(10s))
    process = start_command("{with_findings} --for 0s")
    expect scenarios.becomes_true(5m, () => process.stderr().contains(`found="closed"`))
    set_disk_fault(:ok)
    Move.renamed.make()
    expect process.wait_for_exit(1m) == 3 and process.stdout() == ""
    expect process.stderr().contains("--state has been moved")
  })
}
