// The command line, the settings and the files that a run is given.
import server/scenarios { Peers, read_file, run_command, write_file }
import /src/main { with_tool, without_processor }
import ./fake_cards { StrictCards }
import ./helpers {
  command, journal_line, long_ago, two_items, two_items_held_back, with_findings, write_findings,
  write_journal, write_last_attempts,
}

with Peers = StrictCards {}

type FileNumber = Int where 0 <= it <= 2

// Writes each row to the one of three files that `homes` picks, and returns the options for them.
fn deal_rows(option: Str, header: Str, rows: [Text], homes: [FileNumber]) -> Text {
  var options = ""
  for number in 0..3 {
    var text = "{header}\n"
    for at, row in rows {
      if homes[at] == number { text.add("{row}\n") }
    }

    write_file("{option}{number}.csv", text)
    options.add(" --{option} {option}{number}.csv")
  }

  options
}

test "bad input stops the run before any call" with scenarios {
  (file, contents, options, message) = each(
    ("items.csv", "id,attempts,cap\na,x,2\n", "", "items.csv: attempts: "),
    ("items.csv", "id,attempts,cap\na,1,2\na,1,2\n", "", "the id a is in more than one row"),
    ("blackouts.csv", "", "", "blackouts.csv: the header row has no column start"),
    ("state/journal", "nonsense\n", "", "line 1 of the journal in --state is damaged"),
    ("other", "", " --workers 0", "--workers"),
    ("other", "", " --rate -1", "--rate"),
    ("other", "", " --rate many", "--rate"),
    ("other", "", " --backoff 0s", "must be from 1ms to a year"),
    ("other", "", " --key-life 0s", "--key-life"),
    ("other", "", " --key-life 8761h", "--key-life"),
    ("other", "", " --report json", "--report"),
    ("other", "", " --backoff 25h", "--backoff is longer than --max-backoff"),
  )

  with_tool(() => {
    write_file(file, contents)
    ended = run_command("{command}{options}")
    expect ended.exit_code == 2 and ended.stdout == "" and ended.stderr.contains(message)
    expect Peers.calls.is_empty() and read_file(file) == contents
  })
}

test "a run that only reports refuses a repeated id, and a backoff that's over its longest"
    with scenarios {
  (rows, options, message) = each(
    ("ch_1,1,4\nch_2,1,4\nch_1,1,4\n", "", "ch_1"),
    ("ch_1,1,4\n", " --backoff 2h --max-backoff 1h", "--max-backoff"),
  )

  without_processor(() => {
    write_file("items.csv", "id,attempts,cap\n{rows}")
    write_file("blackouts.csv", "start,end\n")
    refused = run_command("{command} --for 0s{options}")
    expect refused.exit_code == 2 and refused.stdout == "" and refused.stderr.contains(message)
  })
}

test "only a run with no time can do without the processor's settings" with scenarios {
  without_processor(() => {
    write_file("items.csv", "id,attempts,cap\nch_1,4,4\nch_2,1,4\n")
    refused = run_command("{command} --for {each("1ms", "1s")}")
    expect refused.exit_code == 2 and refused.stdout == ""
    expect refused.stderr.contains("PROCESSOR_URL")

    ended = run_command("{command} --for 0s")
    expect ended.exit_code == 0
    expect ended.stdout == """
      Settled: 0
      Still due: 1
        ch_2  1 of 4 attempts  next at 2072-01-01T00:00:00.000Z, after a blackout
      Given up: 1
        ch_1  4 of 4 attempts  reached its cap

      """
  })
}

test "an item with a cap of 0 is reported too" with scenarios {
  with_tool(() => {
    write_file("items.csv", "id,attempts,cap\nnever,0,0\n")
    expect run_command(command).stdout
      .ends_with("Given up: 1\n  never  0 of 0 attempts  reached its cap\n")
  })
}

test "a run needs a file of windows, and every one that it's given" with scenarios {
  (options, message) =
    each(("", "--blackouts"), ("--blackouts missing.csv --blackouts blackouts.csv", "missing.csv"))
  without_processor(() => {
    write_file("items.csv", two_items)
    refused = run_command("items.csv {options} --state state --for 0s")
    expect refused.exit_code == 2 and refused.stdout == "" and refused.stderr.contains(message)
  })
}

test "the windows of two files both count, and each file has its own header" with scenarios {
  without_processor(() => {
    write_file("items.csv", two_items)
    write_file("maintenance.csv", "end,start\n2072-02-01T00:00:00Z,2072-01-01T00:00:00Z\n")
    ended = run_command("--blackouts maintenance.csv {command} --for 0s")
    expect ended.exit_code == 0
    expect ended.stdout == """
      Settled: 0
      Still due: 2
        ch_1  1 of 4 attempts  next at 2072-02-01T00:00:00.000Z, after a blackout
        ch_2  2 of 4 attempts  next at 2072-02-01T00:00:00.000Z, after a blackout
      Given up: 0

      """
  })
}

test "a file of windows may be repeated or empty, and any other option's last value counts"
    with scenarios {
  without_processor(() => {
    write_file("items.csv", two_items)
    write_file("none.csv", "start,end\n")
    files = "--blackouts blackouts.csv --blackouts none.csv"
    ended = run_command("--state other {command} {files} --report text --report csv --for 0s")
    expect ended.exit_code == 0 and ended.stdout == two_items_held_back
    expect read_file("state/journal") is not none and read_file("other/journal") is none
  })
}

test "the findings of two files both count" with scenarios {
  without_processor(() => {
    write_file("items.csv", "id,attempts,cap\nch_1,1,5\nch_2,1,5\nch_3,1,5\nch_4,1,5\nch_5,1,5\n")
    write_journal([
      journal_line("ch_2", 3, 5, :given_up("key_too_old"), open_attempt: 2, open_since: long_ago),
      journal_line("ch_3", 3, 5, :given_up("key_too_old"), open_attempt: 2, open_since: long_ago),
      journal_line("ch_4", 3, 5, :given_up("key_too_old"), open_attempt: 2, open_since: long_ago),
      journal_line("ch_5", 3, 5, :given_up("key_too_old"), open_attempt: 2, open_since: long_ago),
    ])

    write_findings([
      "ch_1,closed,,",
      "ch_2,not_charged,ch_2:2,3",
      "ch_4,closed,,",
      "ch_5,charged,ch_5:2,3",
    ])

    write_file(
      "processor.csv",
      """
        key,attempts,id,finding
        ch_2:2,3,ch_2,charged
        ch_3:2,3,ch_3,not_charged
        ch_4:2,3,ch_4,charged
        ch_5:2,3,ch_5,not_charged

        """,
    )

    ended = run_command("{with_findings} --findings processor.csv --report csv --for 0s")
    expect ended.exit_code == 0
    expect ended.stdout == """
      id,status,attempts,cap,next_at,note,key
      ch_1,given_up,1,5,,closed,
      ch_2,settled,3,5,,confirmed by hand,
      ch_3,due,3,5,2072-01-01T00:00:00.000Z,after a blackout,
      ch_4,settled,3,5,,MAY HAVE PAID TWICE,
      ch_5,settled,3,5,,confirmed by hand,

      """
  })
}

// Each window starts as another ends, so the last item is due early if any of them is dropped.
test "however the rows are dealt among files, every window and finding counts" (
  window_homes: [FileNumber; 4],
  finding_homes: [FileNumber; 4],
) with scenarios {
  windows = List.filled_by(4, n => "{2027 + n}-01-01T00:00:00Z,{2028 + n}-01-01T00:00:00Z")
  closings = List.filled_by(4, n => "ch_{n},closed,,")
  without_processor(() => {
    write_last_attempts("ch_", 5)
    options = deal_rows("blackouts", "start,end", windows, window_homes)
      + deal_rows("findings", "id,finding,key,attempts", closings, finding_homes)
    ended = run_command("items.csv --state state --for 0s{options}")
    expect ended.exit_code == 0 and ended.stdout.count("attempts  closed") == 4
    expect ended.stdout.contains("ch_4  1 of 2 attempts  next at 2031-01-01T00:00:00.000Z")
  })
}

test "a bad or missing file in any position stops the run, with no call and nothing saved"
    with scenarios {
  bad_file = "{each("blackouts", "findings")}{each(0..3)}.csv"
  with_tool(() => {
    options = deal_rows("blackouts", "start,end", [], [])
      + deal_rows("findings", "id,finding,key,attempts", ["broke,closed,,"], [1])
    if each(false, true) {
      scenarios.remove_file(bad_file)
    } else {
      write_file(bad_file, "start,end,id,finding,key,attempts\nsoon,later,paid,refunded,,\n")
    }

    ended = run_command("items.csv --state state{options}")
    expect ended.exit_code == 2 and ended.stdout == "" and ended.stderr.contains(bad_file)
    expect Peers.calls.is_empty() and read_file("state/journal") is none
  })
}
