// Calls that get no answer, and how long their keys may be repeated.
import server/scenarios { Peers, run_command, set_peer, start_command, wait, write_file }
import /src/main { with_tool, without_processor }
import ./fake_cards { Loss, LossyCards, StrictCards }
import ./helpers { Hours, command, journal_line, write_journal }

with Peers = StrictCards {}

type FewAnswers = Int where 0 <= it <= 8

// A run that's killed if it lasts too long, and the time until the next.
data Shift { longest: Hours, gap: Hours }

test "calls that get no answer count against the cap, and are flagged" with scenarios {
  with_tool(() => {
    set_peer("cards", each(:stall, :drop, :status(500)))
    ended = run_command(command)
    expect ended.exit_code == 1 and ended.stderr.count("attempt item=") == 8
    expect ended.stdout.count("reached its cap, MAY HAVE BEEN CHARGED") == 3
  })
}

test "a run that's killed during a call has still counted it" with scenarios {
  with_tool(() => {
    write_file("items.csv", "id,attempts,cap\npaid,1,4\n")
    set_peer("cards", :slow(10s))
    first = start_command("{command} --backoff 1s")
    wait(5s)
    first.signal(:kill)
    wait(1m)
    expect run_command(command).stdout.starts_with("Settled: 1\n  paid  3 of 4 attempts\n")
    expect Peers.calls.size == 2
  })
}

test "a key whose answer was lost isn't repeated after a weekend"
    with Peers = LossyCards { losses: [:hang_up_after_charging] }, scenarios {
  with_tool(() => {
    write_file("items.csv", "id,attempts,cap\nch_1,1,4\n")
    expect run_command("{command} --for 30m").exit_code == 1 and Peers.charges == 1
    wait(60h)
    ended = run_command(command)
    expect Peers.charges == 1 and Peers.calls.size == 1
    expect ended.exit_code == 0
    expect ended.stdout.ends_with(
      "  ch_1  2 of 4 attempts  key too old, MAY HAVE BEEN CHARGED: no answer for key ch_1:2\n"
    )
  })
}

test "however far apart the runs are, a processor that forgets keys charges no card twice" (
  shifts: [Shift; 3],
  lost_answers: FewAnswers,
)
    with Peers = LossyCards {
      losses: List.filled(lost_answers, Loss.hang_up_after_charging),
      keeps_keys_for: 23h + 1m,
    },
      scenarios {
  with_tool(() => {
    write_file("items.csv", "id,attempts,cap\nch_1,1,12\n")
    for shift in shifts {
      process = start_command("{command} --for 48h")
      if process.wait_for_exit(shift.longest * 1h + 25m) is none { process.signal(:kill) }
      wait(shift.gap * 1h + 1s)
    }

    report = run_command("{command} --for 0s").stdout
    expect Peers.charges == 1
    expect report.starts_with("Settled: 1") or report.contains("no answer for key ch_1:2")
  })
}

test "a key's age goes by this run's --key-life, and no crash or rerun resets it"
    with Peers = LossyCards { losses: List.filled(9, Loss.hang_up_after_charging) }, scenarios {
  (options, key_life) = each(("", 23h), (" --key-life 2h", 2h))
  with_tool(() => {
    write_file("items.csv", "id,attempts,cap\nch_1,1,9\n")
    set_peer("cards", :slow(10s))
    first = start_command("{command} --backoff 1s --key-life 1ms")
    wait(5s)
    first.signal(:kill)
    set_peer("cards", :ok)
    wait(key_life - 1m)
    expect run_command("{command} --backoff 1s --for 4s{options}").stdout.contains("Still due: 1")
    expect Peers.calls.size == 2

    wait(1m)
    expect run_command("{command} --for 0s{options}").stdout
      .contains("3 of 9 attempts  key too old")
    expect run_command("{command} --key-life 8760h").stdout.contains("key too old")
    expect Peers.calls.size == 2
  })
}

test "an item at its cap is given up for that, even if its key is too old" with scenarios {
  without_processor(() => {
    write_file("items.csv", "id,attempts,cap\nch_1,4,4\nch_2,1,3\n")
    write_journal([
      journal_line("ch_1", 2, 4, :due("2027-01-05T10:00:00Z"), open_attempt: 2),
      journal_line("ch_2", 3, 3, :in_flight, open_attempt: 3),
    ])

    ended = run_command("{command} --for 0s")
    expect ended.exit_code == 0
    expect ended.stdout == """
      Settled: 0
      Still due: 0
      Given up: 2
        ch_1  4 of 4 attempts  reached its cap, MAY HAVE BEEN CHARGED: no answer for key ch_1:2
        ch_2  3 of 3 attempts  reached its cap, MAY HAVE BEEN CHARGED: no answer for key ch_2:3

      """
  })
}
