// A findings file that has a bad row changes nothing.
import server/scenarios { Peers, read_file, run_command, write_file }
import /src/main { with_tool, without_processor }
import ./fake_cards { StrictCards }
import ./helpers {
  command, journal_line, two_items, two_items_held_back, with_findings, write_findings,
  write_journal,
}

with Peers = StrictCards {}

test "one bad finding stops the run, with no call and no finding saved" with scenarios {
  (row, id) = each(
    ("nobody,closed,,", "nobody"),
    ("not an id,closed,,", "not an id"),
    ("paid,refunded,,", "paid"),
    ("paid,charged,,", "paid"),
    ("paid,not_charged,,1", "paid"),
    ("paid,not_charged,paid:1,", "paid"),
    ("nobody,not_charged,nobody:1,1", "nobody"),
    ("paid,charged,paid:1,", "paid"),
  )

  with_tool(() => {
    expect run_command("{command} --for 0s").exit_code == 0
    journal = read_file("state/journal")
    write_findings(["broke,closed,,", row])
    ended = run_command(with_findings)
    expect ended.exit_code == 2 and ended.stdout == ""
    expect ended.stderr.lines() is [line] and line.contains(id)
    expect Peers.calls.is_empty() and read_file("state/journal") == journal
  })
}

test "a refused findings file closes nothing" with scenarios {
  without_processor(() => {
    write_file("items.csv", "id,attempts,cap\nch_1,1,5\nch_2,1,5\n")
    write_journal([
      journal_line("ch_1", 2, 5, :due("2027-01-05T10:00:00Z")),
      journal_line("ch_2", 3, 5, :given_up("key_too_old"), open_attempt: 2),
    ])

    write_file("findings.csv", "id,finding,key,attempts\nch_1,closed,,\nch_99,closed,,\n")
    unknown = run_command("{command} --for 0s --findings findings.csv")
    expect unknown.exit_code == 2 and unknown.stderr.contains("ch_99")
    expect unknown.stdout == ""

    write_file("findings.csv", "id,finding,key,attempts\nch_1,closed,,\nch_2,charged,ch_2:3,3\n")
    wrong_key = run_command("{command} --for 0s --findings findings.csv")
    expect wrong_key.exit_code == 2 and wrong_key.stderr.contains("ch_2")
    expect wrong_key.stdout == ""

    later = run_command("{command} --for 0s --report text")
    expect later.exit_code == 0
    expect later.stdout == """
      Settled: 0
      Still due: 1
        ch_1  2 of 5 attempts  next at 2072-01-01T00:00:00.000Z, after a blackout
      Given up: 1
        ch_2  3 of 5 attempts  key too old, MAY HAVE BEEN CHARGED: no answer for key ch_2:2

      """
  })
}

test "a bad finding in the second of three files leaves the others unsaved" with scenarios {
  without_processor(() => {
    write_file("items.csv", two_items)
    write_findings(["ch_1,closed,,"])
    write_file("second.csv", "id,finding,key,attempts\nch_9,closed,,\n")
    write_file("third.csv", "id,finding,key,attempts\nch_2,closed,,\n")
    refused = run_command("{with_findings} --findings second.csv --findings third.csv --for 0s")
    expect refused.exit_code == 2 and refused.stdout == "" and refused.stderr.contains("ch_9")

    later = run_command("{command} --report csv --for 0s")
    expect later.exit_code == 0 and later.stdout == two_items_held_back
  })
}
