// What each finding does, and the round trip from the CSV report.
import server/scenarios { CommandResult, Peers, power_loss, run_command, wait, write_file }
import /src/main { with_tool, without_processor }
import ./fake_cards { Loss, LossyCards, StrictCards }
import ./helpers { command, journal_line, with_findings, write_findings, write_journal }

with Peers = StrictCards {}

const errors: List<Loss> = [:error_before_charging, :error_after_charging]

test "the report can be printed as CSV, and handed back with findings" with scenarios {
  without_processor(() => {
    write_file(
      "items.csv",
      """
        id,attempts,cap
        "x,""y",4,4
        ch_1,1,5
        ch_2,1,5
        ch_3,1,3
        ch_4,1,5
        ch_5,1,5
        ch_6,1,5
        ch_7,1,5

        """,
    )

    write_journal([
      journal_line("ch_1", 3, 5, :given_up("key_too_old"), open_attempt: 2),
      journal_line("ch_2", 2, 5, :given_up("key_too_old"), open_attempt: 2),
      journal_line("ch_3", 3, 3, :given_up("reached_cap"), open_attempt: 3),
      journal_line("ch_4", 2, 5, :settled),
      journal_line("ch_5", 2, 5, :given_up("unknown_charge"), open_attempt: 2),
      journal_line("ch_6", 2, 5, :due("2072-03-01T10:00:00Z")),
    ])

    exported = run_command("{command} --for 0s --report csv")
    expect exported.exit_code == 0
    expect exported.stdout == """
      id,status,attempts,cap,next_at,note,key
      ch_1,given_up,3,5,,key too old,ch_1:2
      ch_2,given_up,2,5,,key too old,ch_2:2
      ch_3,given_up,3,3,,reached its cap,ch_3:3
      ch_4,settled,2,5,,,
      ch_5,given_up,2,5,,unknown charge,ch_5:2
      ch_6,due,2,5,2072-03-01T10:00:00.000Z,,
      ch_7,due,1,5,2072-01-01T00:00:00.000Z,after a blackout,
      "x,""y",given_up,4,4,,reached its cap,

      """

    write_file(
      "items.csv",
      """
        id,attempts,cap
        ch_1,1,5
        ch_2,1,6
        ch_3,1,9
        ch_4,1,5
        ch_5,1,5
        ch_6,1,5
        ch_7,1,5

        """,
    )

    write_file(
      "findings.csv",
      """
        id,status,attempts,cap,next_at,note,key,finding
        ch_1,given_up,3,5,,key too old,ch_1:2,charged
        ch_2,given_up,2,5,,key too old,ch_2:2,not_charged
        ch_3,given_up,3,3,,reached its cap,ch_3:3,not_charged
        ch_4,settled,2,5,,,,
        ch_5,given_up,2,5,,unknown charge,ch_5:2,not_charged
        ch_6,due,2,5,2072-03-01T10:00:00.000Z,,,closed
        ch_7,due,1,5,2072-01-01T00:00:00.000Z,after a blackout,,
        "x,""y",given_up,4,4,,reached its cap,,

        """,
    )

    ended = run_command("{command} --for 0s --findings findings.csv")
    expect ended.exit_code == 0
    expect ended.stdout == """
      Settled: 2
        ch_1  3 of 5 attempts  confirmed by hand
        ch_4  2 of 5 attempts
      Still due: 2
        ch_2  2 of 6 attempts  next at 2072-01-01T00:00:00.000Z, after a blackout
        ch_7  1 of 5 attempts  next at 2072-01-01T00:00:00.000Z, after a blackout
      Given up: 3
        ch_3  3 of 3 attempts  reached its cap
        ch_5  2 of 5 attempts  unknown charge
        ch_6  2 of 5 attempts  closed

      """
  })
}

test "the round trip settles an item whose lost call never charged"
    with Peers = LossyCards { losses: [:error_before_charging] }, scenarios {
  with_tool(() => {
    write_file("items.csv", "id,attempts,cap\nch_1,1,4\n")
    expect run_command("{command} --for 30m").exit_code == 1
    wait(60h)
    [header, row] = run_command("{command} --report csv").stdout.lines() else panic("one row")
    expect row == "ch_1,given_up,2,4,,key too old,ch_1:2"

    write_file("findings.csv", "{header},finding\n{row},not_charged\n")
    start = Clock.now()
    expect run_command(with_findings).stdout.starts_with("Settled: 1\n  ch_1  3 of 4 attempts\n")
    expect Peers.calls.map(call => call.key) == ["ch_1:2", "ch_1:3"] and Peers.charges == 1
    expect Peers.charged_at.get("ch_1:3") is some(at) and at - start >= 30m
  })
}

test "an item that's found charged is settled, and its key isn't repeated"
    with Peers = LossyCards { losses: [:hang_up_after_charging] }, scenarios {
  with_tool(() => {
    write_file("items.csv", "id,attempts,cap\nch_1,1,4\n")
    expect run_command("{command} --for 30m").stdout.contains("Still due: 1")

    // A row that's right doesn't excuse one that's wrong.
    write_findings(["ch_1,charged,ch_1:2,", "ch_1,charged,ch_1:1,"])
    expect run_command(with_findings).exit_code == 2

    write_findings(["ch_1,charged,ch_1:2,unread"])
    stdout = "Settled: 1\n  ch_1  2 of 4 attempts  confirmed by hand\nStill due: 0\nGiven up: 0\n"
    expect run_command(with_findings) == CommandResult {
      stdout,
      stderr: `info: finding item="ch_1" found="charged" attempts=2 cap=4` + "\n",
    }

    expect run_command(with_findings) == CommandResult { stdout }
    expect run_command(command) == CommandResult { stdout }
    expect Peers.calls.size == 1
  })
}

test "not_charged applies only to the recorded key and count" with scenarios {
  without_processor(() => {
    write_file(
      "items.csv",
      """
        id,attempts,cap
        ch_1,1,5
        ch_2,1,5
        ch_3,1,5
        ch_4,5,5
        ch_5,1,5
        ch_6,1,5

        """,
    )

    write_journal([
      journal_line("ch_1", 3, 5, :given_up("key_too_old"), open_attempt: 2),
      journal_line("ch_2", 4, 5, :given_up("key_too_old"), open_attempt: 4),
      journal_line("ch_3", 2, 5, :due("2072-03-01T10:00:00Z"), open_attempt: 2),
      journal_line("ch_4", 2, 5, :given_up("key_too_old"), open_attempt: 2),
      journal_line("ch_5", 3, 5, :in_flight, open_attempt: 2),
      journal_line("ch_6", 2, 5, :given_up("key_too_old"), open_attempt: 2),
    ])

    write_file(
      "findings.csv",
      """
        id,finding,key,attempts
        ch_1,not_charged,ch_1:2,2
        ch_2,not_charged,ch_2:2,4
        ch_3,not_charged,ch_3:2,2
        ch_4,not_charged,ch_4:2,2
        ch_5,not_charged,ch_5:2,2
        ch_6,not_charged,ch_6:2,2
        ch_6,charged,ch_6:2,

        """,
    )

    ended = run_command("{command} --for 0s --findings findings.csv")
    expect ended.exit_code == 0 and ended.stderr.contains("out of date")
    expect ended.stdout == """
      Settled: 1
        ch_6  2 of 5 attempts  confirmed by hand
      Still due: 1
        ch_3  2 of 5 attempts  next at 2072-03-01T10:00:00.000Z
      Given up: 4
        ch_1  3 of 5 attempts  key too old, MAY HAVE BEEN CHARGED: no answer for key ch_1:2
        ch_2  4 of 5 attempts  key too old, MAY HAVE BEEN CHARGED: no answer for key ch_2:4
        ch_4  5 of 5 attempts  reached its cap
        ch_5  3 of 5 attempts  key too old, MAY HAVE BEEN CHARGED: no answer for key ch_5:2

      """
  })
}

test "a closed item is never called, and one that was also settled is flagged" with scenarios {
  with_tool(() => {
    write_findings(["broke,closed,,", "spent,closed,,"])
    first = run_command(with_findings)
    expect first.stderr.contains(`finding item="broke" found="closed" attempts=1 cap=3`)
    expect first.stderr.contains(`given up item="broke" reason="closed"`)

    // This closes two items that the file leaves out.
    write_file("items.csv", "id,attempts,cap\n")
    write_findings(["paid,closed,,", "stolen,closed,,"])
    expect run_command(with_findings).exit_code == 0

    write_file("items.csv", "id,attempts,cap\nbroke,0,9\npaid,0,9\nspent,0,9\nstolen,0,9\n")
    stdout = """
      Settled: 1
        paid  2 of 4 attempts  MAY HAVE PAID TWICE
      Still due: 0
      Given up: 3
        broke   1 of 3 attempts  closed
        spent   2 of 2 attempts  closed
        stolen  2 of 4 attempts  closed

      """
    expect run_command(command) == CommandResult { stdout }
    expect run_command(with_findings) == CommandResult { stdout }
    expect Peers.calls.map(call => call.id).sorted() == ["paid", "stolen"]
  })
}

test "a closed item stays so, and can still get a finding about its key" with scenarios {
  without_processor(() => {
    write_file("items.csv", "id,attempts,cap\nch_1,1,5\nch_2,1,5\nch_3,1,5\nch_4,1,5\nch_6,1,4\n")
    write_journal([
      journal_line("ch_1", 2, 5, :settled),
      journal_line("ch_2", 2, 5, :given_up("key_too_old"), open_attempt: 2),
      journal_line("ch_3", 2, 5, :given_up("key_too_old"), open_attempt: 2),
      journal_line("ch_4", 2, 5, :in_flight, open_attempt: 2),
      journal_line("ch_5", 2, 5, :due("2027-01-05T10:00:00Z")),
    ])

    write_file(
      "findings.csv",
      """
        id,finding,key,attempts
        ch_1,closed,,
        ch_2,charged,ch_2:2,
        ch_2,closed,,
        ch_3,not_charged,ch_3:2,2
        ch_3,closed,,
        ch_4,closed,,
        ch_5,closed,,
        ch_6,closed,,

        """,
    )

    first = run_command("{command} --for 0s --findings findings.csv")
    expect first.exit_code == 0
    expect first.stdout == """
      Settled: 2
        ch_1  2 of 5 attempts  MAY HAVE PAID TWICE
        ch_2  2 of 5 attempts  MAY HAVE PAID TWICE
      Still due: 0
      Given up: 3
        ch_3  2 of 5 attempts  closed
        ch_4  2 of 5 attempts  closed, MAY HAVE BEEN CHARGED: no answer for key ch_4:2
        ch_6  1 of 4 attempts  closed

      """

    write_file(
      "items.csv",
      """
        id,attempts,cap
        ch_1,1,9
        ch_2,1,9
        ch_3,1,9
        ch_4,1,9
        ch_5,1,9
        ch_6,1,9

        """,
    )

    write_file(
      "findings.csv",
      """
        id,finding,key,attempts
        ch_2,charged,ch_2:2,
        ch_3,not_charged,ch_3:2,2
        ch_4,charged,ch_4:2,

        """,
    )

    second = run_command("{command} --for 0s --findings findings.csv --report csv")
    expect second.exit_code == 0
    expect second.stdout == """
      id,status,attempts,cap,next_at,note,key
      ch_1,settled,2,5,,MAY HAVE PAID TWICE,
      ch_2,settled,2,5,,MAY HAVE PAID TWICE,
      ch_3,given_up,2,5,,closed,
      ch_4,settled,2,5,,MAY HAVE PAID TWICE,
      ch_5,given_up,2,5,,closed,
      ch_6,given_up,1,4,,closed,

      """
  })
}

test "whatever fails, a run that's given a closed item doesn't call it" with scenarios {
  with_tool(() => {
    expect run_command("{command} --for 0s").exit_code == 0
    write_findings(["paid,closed,,"])
    _ = simulate(() => run_command(with_findings))
    power_loss()

    // If any call was made, the finding had been saved.
    if not Peers.calls.is_empty() {
      expect run_command(command).stdout.contains("attempts  closed")
    }

    expect Peers.charged_keys.is_empty()
  })
}

// Each night's run makes at most one call, whose answer is lost. It may or may not be given the
// findings so far, and the operator may then export the report and ask the processor about its key.
test "however late or often true findings are given, no card is charged twice"
    with Peers = LossyCards { losses: [each(errors), each(errors)] }, scenarios {
  with_tool(() => {
    write_file("items.csv", "id,attempts,cap\nch_1,1,9\n")
    var rows = "id,finding,key,attempts\n"
    for night in 0..2 {
      write_file("findings.csv", rows)
      has_findings = night > 0 and each(false, true)
      options = "--backoff 1h --max-backoff 1h --for {if night == 0 { "100m" } else { "50m" }}"
      calls = Peers.calls.size
      ended = run_command("{if has_findings { with_findings } else { command }} {options}")
      expect Peers.calls.size <= calls + 1 and Int(ended.exit_code) == Peers.calls.size - calls
      wait(each(2h, 30h))
      if each(false, true) { continue }

      report = run_command("{command} --for 0s --report csv").stdout.lines()
      [_, _, attempts, _, _, _, key] = report[1].split(',').list() else panic("seven fields")
      if key.is_empty() { continue }
      finding = if Peers.charged_at.has(key) { "charged" } else { "not_charged" }
      rows.add("ch_1,{finding},{key},{attempts}\n")
    }

    write_file("findings.csv", rows)
    ended = run_command(with_findings)
    expect Peers.charges <= 1
    if ended.stdout.starts_with("Settled: 1") {
      expect Peers.charges == 1
    } else {
      expect Peers.charges == 0 or ended.stdout.contains("MAY HAVE BEEN CHARGED")
    }
  })
}
