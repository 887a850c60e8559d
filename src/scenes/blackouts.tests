// No attempt is made in a blackout window.
import server/scenarios { Peers, run_command, set_peer_deadline, write_file }
import /src/main { with_tool, without_processor }
import ./fake_cards { StrictCards }
import ./helpers { command, final_report, journal_line, write_journal }

with Peers = StrictCards {}

test "items in a blackout are still due at its end, when a later run takes them" with scenarios {
  with_tool(() => {
    write_file("blackouts.csv", "start,end\n2027-03-01T09:10:00Z,2027-03-01T12:00:00Z\n")
    first = run_command("{command} --for 2h")
    expect first.stdout.count("next at 2027-03-01T12:00:00.000Z, after a blackout") == 3
    expect first.stderr.count("postponed") == 3 and Peers.calls.is_empty()

    expect run_command(command).stdout == final_report
    expect "{Peers.calls[0].at}".starts_with("2027-03-01T12:00:0")
  })
}

test "a window that's corrected or called off no longer holds items back" with scenarios {
  windows = each("", "2027-03-01T09:10:00Z,2027-03-01T12:00:00Z\n")
  with_tool(() => {
    write_file("blackouts.csv", "start,end\n2027-03-01T09:10:00Z,2072-03-01T12:00:00Z\n")
    expect run_command(command).stdout.count("next at 2072-") == 3

    write_file("blackouts.csv", "start,end\n{windows}")
    expect run_command(command).stdout == final_report
    expect "{Peers.calls[0].at}" >= if windows == "" { "2027-03-01T09:15" } else { "2027-03-01T12" }
  })
}

test "windows may overlap, touch and come in any order or zone, and each run goes by its own"
    with scenarios {
  without_processor(() => {
    write_file("items.csv", "id,attempts,cap\nch_1,1,5\nch_2,1,5\nch_3,1,5\nch_4,1,5\n")
    write_journal([
      journal_line("ch_1", 2, 5, :due("2072-03-01T09:59:59Z")),
      journal_line("ch_2", 2, 5, :due("2072-03-01T10:00:00Z")),
      journal_line("ch_3", 2, 5, :due("2072-03-01T13:00:00Z")),
      journal_line("ch_4", 2, 5, :due("2072-03-02T00:30:00Z")),
    ])

    write_file(
      "blackouts.csv",
      """
        start,end
        2072-03-01T12:00:00Z,2072-03-01T13:00:00Z
        2072-03-02T00:00:00Z,2072-03-02T01:00:00Z
        2072-03-01T05:00:00-05:00,2072-03-01T11:00:00Z
        2072-03-01T11:00:00Z,2072-03-01T13:30:00+01:00

        """,
    )

    first = run_command("{command} --for 0s")
    expect first.exit_code == 0 and first.stderr.contains("postponed")
    expect first.stdout == """
      Settled: 0
      Still due: 4
        ch_1  2 of 5 attempts  next at 2072-03-01T09:59:59.000Z
        ch_2  2 of 5 attempts  next at 2072-03-01T13:00:00.000Z, after a blackout
        ch_3  2 of 5 attempts  next at 2072-03-01T13:00:00.000Z
        ch_4  2 of 5 attempts  next at 2072-03-02T01:00:00.000Z, after a blackout
      Given up: 0

      """

    // An item comes forward as far as the time that was picked for it, whatever the new backoff.
    write_file("blackouts.csv", "start,end\n2072-03-01T10:00:00Z,2072-03-01T10:30:00Z\n")
    second = run_command("{command} --for 0s --backoff 1ms --max-backoff 1ms --report csv")
    expect second.exit_code == 0
    expect second.stdout == """
      id,status,attempts,cap,next_at,note,key
      ch_1,due,2,5,2072-03-01T09:59:59.000Z,,
      ch_2,due,2,5,2072-03-01T10:30:00.000Z,after a blackout,
      ch_3,due,2,5,2072-03-01T13:00:00.000Z,,
      ch_4,due,2,5,2072-03-02T00:30:00.000Z,,

      """
  })
}

test "whatever fails, no call comes in a window or before its backoff" with scenarios {
  with_tool(() => {
    write_file("items.csv", "id,attempts,cap\nbroke,1,3\n")
    write_file("blackouts.csv", "start,end\n2027-03-01T09:10:00Z,2027-03-01T10:00:00Z\n")
    set_peer_deadline("cards", 0s)
    _ = simulate(() => run_command(command))
    expect run_command(command).stdout.contains("broke  3 of 3 attempts")
    expect Peers.calls.all(call => "{call.at}" >= "2027-03-01T10:00:00")
    if Peers.calls is [first, second] { expect second.at - first.at >= 30m }
  })
}
