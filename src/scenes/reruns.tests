// What a later run carries over from the journal.
import server/scenarios {
  CommandResult, Peers, read_file, run_command, start_command, wait, write_file,
}
import /src/main { with_tool, without_processor }
import ./fake_cards { StrictCards }
import ./helpers { command, final_report, items_file, journal_line, write_journal }

with Peers = StrictCards {}

test "short runs don't put an item's time off" with scenarios {
  with_tool(() => {
    first = run_command("{command} --for 0s")
    wait(5m)
    expect run_command("{command} --for 0s").stdout == first.stdout
  })
}

test "an item that's left out of the file isn't attempted or forgotten" with scenarios {
  with_tool(() => {
    expect run_command("{command} --for 30m").stdout.contains("Still due: 1")
    write_file("items.csv", "id,attempts,cap\n")
    expect run_command(command).stdout == "Settled: 0\nStill due: 0\nGiven up: 0\n"
    expect Peers.calls.size == 3

    write_file("items.csv", items_file)
    expect run_command(command).stdout == final_report
  })
}

test "a later run takes the higher count and the file's cap, and brings no finished item back"
    with scenarios {
  without_processor(() => {
    write_file("items.csv", "id,attempts,cap\nch_1,3,6\nch_2,1,9\nch_3,1,2\nch_4,0,9\n")
    write_journal([
      journal_line("ch_1", 2, 5, :due("2072-06-01T00:00:00Z")),
      journal_line("ch_2", 3, 5, :due("2072-06-01T00:00:00Z")),
      journal_line("ch_3", 3, 5, :due("2072-06-01T00:00:00Z")),
      journal_line("ch_4", 2, 5, :given_up("hard_decline")),
      journal_line("ch_5", 2, 5, :settled),
    ])

    first = run_command("{command} --for 0s --report csv")
    expect first.exit_code == 0
    expect first.stdout == """
      id,status,attempts,cap,next_at,note,key
      ch_1,due,3,6,2072-01-01T00:00:00.000Z,after a blackout,
      ch_2,due,3,9,2072-06-01T00:00:00.000Z,,
      ch_3,given_up,3,2,,reached its cap,
      ch_4,given_up,2,5,,hard decline,

      """

    // The columns may come in any order, and an id's case matters.
    rows = ["cap,note,id,attempts", `9,"low, funds",ch_3,1`, "9,,ch_5,0", "1,,CH_5,0", "0,,ch_10,0"]
    write_file("items.csv", rows.join("\r\n") + "\r\n")
    second = run_command("{command} --for 0s --report csv")
    expect second.exit_code == 0
    expect second.stdout == """
      id,status,attempts,cap,next_at,note,key
      CH_5,due,0,1,2072-01-01T00:00:00.000Z,after a blackout,
      ch_10,given_up,0,0,,reached its cap,
      ch_3,given_up,3,2,,reached its cap,
      ch_5,settled,2,5,,,

      """
  })
}

test "a second run can't use the state while the first does" with scenarios {
  with_tool(() => {
    first = start_command(command)
    wait(1m)
    expect run_command(command)
      == CommandResult { exit_code: 2, stderr: "payment-retry: another run is using --state\n" }
    expect first.wait_for_exit(8h) == 0
  })
}

test "a run that follows a torn write leaves a journal that can be read" with scenarios {
  with_tool(() => {
    expect run_command("{command} --for 0s").exit_code == 0
    journal = read_file("state/journal") else panic("the run wrote it")
    write_file("state/journal", journal + `0a1b2c3d {"id`)
    expect run_command(command).stdout == final_report
    expect run_command(command) == CommandResult { stdout: final_report }
  })
}

// The journals below are literal, to show that state which is already on disk still opens.

test "an item's last whole line counts, and so does a Retry-After that another item got"
    with scenarios {
  without_processor(() => {
    write_file("items.csv", "id,attempts,cap\nch_1,1,4\nch_2,1,4\n")
    write_file("blackouts.csv", "start,end\n")
    lines = [
      `f8752dde {"id":"ch_1","attempts":1,"cap":4,"status":{"due":{"at":"2027-01-05T10:00:00Z"}},"is_suspect":false}`,
      `b9276f43 {"id":"ch_2","attempts":1,"cap":4,"status":{"due":{"at":"2072-01-15T00:00:00Z"}},"is_suspect":false}`,
      `01d0a1db {"id":"ch_9","attempts":2,"cap":2,"status":{"given_up":"reached_cap"},"is_suspect":false,"retry_after":"2072-02-01T00:00:00Z"}`,
      `49a0edc9 {"id":"ch_1","attempts":2,"cap":4,"status":"in_flight","is_suspect":false,"open_attempt":2,"open_since":"2027-01-05T10:00:01Z"}`,
      `f456bee0 {"id":"ch_1","attempts":2,"cap":4,"status":"settled","is_suspect":false}`,
      `6a47f422 {"id":"ch_2","attempts":2,"cap"`,
    ]

    write_file("state/journal", lines.join("\n"))
    ended = run_command("{command} --for 0s")
    expect ended.exit_code == 0 and ended.stderr.contains("Retry-After")
    expect ended.stdout == """
      Settled: 1
        ch_1  2 of 4 attempts
      Still due: 1
        ch_2  1 of 4 attempts  next at 2072-01-15T00:00:00.000Z
      Given up: 0

      """
  })
}

test "a line with a wrong checksum stops the run, even if the file leaves its item out"
    with scenarios {
  without_processor(() => {
    write_file("items.csv", "id,attempts,cap\nch_1,1,4\n")
    write_file("blackouts.csv", "start,end\n")
    write_journal([
      `f456bee0 {"id":"ch_1","attempts":2,"cap":4,"status":"settled","is_suspect":false}`,
      `7ed30b7e {"id":"ch_2","attempts":1,"cap":4,"status":{"due":{"at":"2072-01-15T00:00:00Z"}},"is_suspect":false}`,
      `43107841 {"id":"ch_3","attempts":2,"cap":4,"status":"settled","is_suspect":false}`,
    ])

    refused = run_command("{command} --for 0s")
    expect refused.exit_code == 2 and refused.stdout == ""
    expect refused.stderr.contains("line 2 of the journal in --state is damaged")
  })
}

test "an unanswered key from an older journal is too old, for good" with scenarios {
  without_processor(() => {
    write_file("items.csv", "id,attempts,cap\nch_1,1,5\nch_2,1,5\nch_3,1,5\nch_4,1,5\nch_5,1,2\n")
    write_journal([
      `fe38559e {"id":"ch_1","attempts":3,"cap":5,"status":{"due":{"at":"2027-01-05T10:00:00Z"}},"open_attempt":2,"is_suspect":true}`,
      `4393df78 {"id":"ch_2","attempts":2,"cap":5,"status":"in_flight","open_attempt":2,"is_suspect":false}`,
      `c9810840 {"id":"ch_3","attempts":2,"cap":5,"status":{"due":{"at":"2027-01-05T10:00:00Z"}},"is_suspect":false}`,
      `58f547d4 {"id":"ch_4","attempts":2,"cap":5,"status":"settled","is_suspect":false}`,
      `0196d753 {"id":"ch_5","attempts":2,"cap":2,"status":{"given_up":"reached_cap"},"open_attempt":2,"is_suspect":true}`,
    ])

    first = run_command("{command} --for 0s")
    expect first.exit_code == 0
    expect first.stdout == """
      Settled: 1
        ch_4  2 of 5 attempts
      Still due: 1
        ch_3  2 of 5 attempts  next at 2072-01-01T00:00:00.000Z, after a blackout
      Given up: 3
        ch_1  3 of 5 attempts  key too old, MAY HAVE BEEN CHARGED: no answer for key ch_1:2
        ch_2  2 of 5 attempts  key too old, MAY HAVE BEEN CHARGED: no answer for key ch_2:2
        ch_5  2 of 2 attempts  reached its cap, MAY HAVE BEEN CHARGED: no answer for key ch_5:2

      """

    write_file("items.csv", "id,attempts,cap\nch_1,1,9\nch_2,1,9\n")
    second = run_command("{command} --for 0s --key-life 8000h")
    expect second.exit_code == 0
    expect second.stdout == """
      Settled: 0
      Still due: 0
      Given up: 2
        ch_1  3 of 5 attempts  key too old, MAY HAVE BEEN CHARGED: no answer for key ch_1:2
        ch_2  2 of 5 attempts  key too old, MAY HAVE BEEN CHARGED: no answer for key ch_2:2

      """
  })
}
