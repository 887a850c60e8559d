// Signals, crashes, and a disk that is full or slow.
import unix
import server/scenarios {
  Peers, power_loss, run_command, set_disk_fault, set_peer, start_command, wait,
}
import /src/main { with_tool }
import ./fake_cards { StrictCards, approving_cards }
import ./helpers { FewItems, command, final_report, write_last_attempts }

with Peers = StrictCards {}

type SyncSeconds = Int where 1 <= it <= 200

// The fake processor checks the cap and the keys at every call.
test "whatever fails, a later run finishes the batch within its caps" with scenarios {
  with_tool(() => {
    _ = simulate(() => run_command(command))
    ended = run_command("{command} --for 48h")
    expect ended.exit_code == 0 and ended.stdout.contains("Still due: 0")

    // A card that was charged is never reported as if it wasn't.
    expect ended.stdout.starts_with("Settled: 1\n  paid")
      or ended.stdout.lines().any(line => line.starts_with("  paid") and line.contains("MAY HAVE"))
  })
}

test "whatever fails in a later run, it forgets no attempt of the first" with scenarios {
  with_tool(() => {
    expect run_command("{command} --for 30m").exit_code == 0 and Peers.calls.size == 3
    _ = simulate(() => run_command("{command} --for 0s"))
    power_loss()
    expect run_command(command).stdout == final_report and Peers.calls.size == 4
  })
}

test "a full disk stops the run before its next call" with scenarios {
  with_tool(() => {
    process = start_command(command)
    wait(1m)
    set_disk_fault(:full)
    expect process.wait_for_exit(8h) == 3 and Peers.calls.is_empty()
    expect process.stderr().contains("the journal can't be written")
    set_disk_fault(:ok)
    expect run_command(command).stdout == final_report
  })
}

test "a signal lets the calls in flight finish, and the report is still printed" with scenarios {
  with_tool(() => {
    set_peer("cards", :slow(24s))  // The limit for a call is 25 s.
    process = start_command("{command} --backoff 1s")
    wait(3s)
    (signal, exit_code) =
      each((unix.SignalKind.int, 130), (unix.SignalKind.term, 143), (unix.SignalKind.hup, 129))
    process.signal(signal)
    expect process.wait_for_exit(1m) == exit_code
    expect process.stdout().starts_with("Settled: 1\n  paid  2 of 4 attempts\nStill due: 1\n")
    expect Peers.calls.size == 3 and not process.stdout().contains("MAY HAVE")
  })
}

test "a save that takes over a minute doesn't stop the run"
    with Peers = approving_cards(delay_ms: 200), scenarios {
  with_tool(() => {
    write_last_attempts("ch_", 4)
    process = start_command("{command} --backoff 1s")
    wait(500ms)
    set_disk_fault(:slow(61s))
    expect process.wait_for_exit(1h) == 0
    expect process.stdout().starts_with("Settled: 4\n") and Peers.calls.size == 4
  })
}

test "however slow the disk is, and even after a signal, every approval is saved and reported" (
  sync_seconds: SyncSeconds,
  workers: FewItems,
  is_interrupted: Bool,
) with Peers = approving_cards(delay_ms: 5000), scenarios {
  with_tool(() => {
    write_last_attempts("ch_", 6)
    process = start_command("{command} --backoff 1ms --workers {workers}")
    wait(2s)
    set_disk_fault(:slow(sync_seconds * 1s))
    if is_interrupted { process.signal(:term) }
    expect process.wait_for_exit(8h) == if is_interrupted { 143 } else { 0 }
    expect Peers.calls.size == if is_interrupted { workers } else { 6 }
    expect process.stdout().starts_with("Settled: {Peers.calls.size}\n")
    expect not process.stderr().contains("waiting for the lock")

    set_disk_fault(:ok)
    expect run_command("{command} --for 0s").stdout == process.stdout()
  })
}
