// What a later run carries over from the journal.
import server/scenarios {
  CommandResult, Peers, read_file, run_command, start_command, wait, write_file,
}
import /src/main { with_tool, without_processor }
import ./fake_cards { StrictCards }
import ./helpers { command, final_report, items_file, write_journal }

with Peers = StrictCards {}

test "short runs don't put an item's time off" with scenarios {
  with_tool(() => {
    first = run_command("{command} --for 0s")
    wait(5m)
    expect run_command("{command} --for 0s").stdout == first.stdout
  })
}

test "an item that's left out of the file isn't attempted or forgotten" with scenarios {
  with_tool(() => {
    expect run_command("{command} --for 30m").stdout.contains("Still due: 1")
    write_file("items.csv", "id,attempts,cap\n")
    expect run_command(command).stdout == "Settled: 0\nStill due: 0\nGiven up: 0\n"
    expect Peers.calls.size == 3

    write_file("items.csv", items_file)
    expect run_command(command).stdout == final_report
  })
}

test "a second run can't use the state while the first does" with scenarios {
  with_tool(() => {
    first = start_command(command)
    wait(1m)
    expect run_command(command)
      == CommandResult { exit_code: 2, stderr: "payment-retry: another run is using --state\n" }
    expect first.wait_for_exit(8h) == 0
  })
}

test "a run that follows a torn write leaves a journal that can be read" with scenarios {
  with_tool(() => {
    expect run_command("{command} --for 0s").exit_code == 0
    journal = read_file("state/journal") else panic("the run wrote it")
    write_file("state/journal", journal + `0a1b2c3d {"id`)
    expect run_command(command).stdout == final_report
    expect run_command(command) == CommandResult { stdout: final_report }
  })
}

test "an unanswered key from an older journal is too old, for good" with scenarios {
  without_processor(() => {
    write_file("items.csv", "id,attempts,cap\nch_1,1,5\nch_2,1,5\nch_3,1,5\nch_4,1,5\nch_5,1,2\n")
    write_journal([
      `fe38559e {"id":"ch_1","attempts":3,"cap":5,"status":{"due":{"at":"2027-01-05T10:00:00Z"}},"open_attempt":2,"is_suspect":true}`,
      `4393df78 {"id":"ch_2","attempts":2,"cap":5,"status":"in_flight","open_attempt":2,"is_suspect":false}`,
      `c9810840 {"id":"ch_3","attempts":2,"cap":5,"status":{"due":{"at":"2027-01-05T10:00:00Z"}},"is_suspect":false}`,
      `58f547d4 {"id":"ch_4","attempts":2,"cap":5,"status":"settled","is_suspect":false}`,
      `0196d753 {"id":"ch_5","attempts":2,"cap":2,"status":{"given_up":"reached_cap"},"open_attempt":2,"is_suspect":true}`,
    ])

    first = run_command("{command} --for 0s")
    expect first.exit_code == 0
    expect first.stdout == """
      Settled: 1
        ch_4  2 of 5 attempts
      Still due: 1
        ch_3  2 of 5 attempts  next at 2072-01-01T00:00:00.000Z, after a blackout
      Given up: 3
        ch_1  3 of 5 attempts  key too old, MAY HAVE BEEN CHARGED: no answer for key ch_1:2
        ch_2  2 of 5 attempts  key too old, MAY HAVE BEEN CHARGED: no answer for key ch_2:2
        ch_5  2 of 2 attempts  reached its cap, MAY HAVE BEEN CHARGED: no answer for key ch_5:2

      """

    write_file("items.csv", "id,attempts,cap\nch_1,1,9\nch_2,1,9\n")
    second = run_command("{command} --for 0s --key-life 8000h")
    expect second.exit_code == 0
    expect second.stdout == """
      Settled: 0
      Still due: 0
      Given up: 2
        ch_1  3 of 5 attempts  key too old, MAY HAVE BEEN CHARGED: no answer for key ch_1:2
        ch_2  2 of 5 attempts  key too old, MAY HAVE BEEN CHARGED: no answer for key ch_2:2

      """
  })
}
