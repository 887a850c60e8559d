// How many calls a run makes at once, and in a second: --workers and --rate.
import unix
import server/scenarios {
  Peers, move_clock, run_command, set_peer, start_command, wait, write_file,
}
import /src/examples { most_in_a_second }
import /src/main { with_tool, without_processor }
import ./fake_cards { StrictCards, approving_cards }
import ./helpers {
  command, items_file, journal_line, long_ago, with_findings, write_findings, write_journal,
  write_last_attempts,
}

with Peers = StrictCards {}

test "no more calls are in flight than --workers" with scenarios {
  (options, in_flight) = each((" --workers 1", 1), (" --workers 2", 2), ("", 4))
  with_tool(() => {
    write_file("items.csv", "{items_file}patient,1,2\nfifth,1,2\n")
    set_peer("cards", :slow(20s))
    process = start_command("{command} --backoff 1s{options}")
    wait(35s)
    expect Peers.calls.size == in_flight
    expect process.wait_for_exit(1h) == 0
  })
}

test "200 calls at --rate 50 take from 3 to 5 seconds" with Peers = approving_cards(), scenarios {
  with_tool(() => {
    write_last_attempts("ch_", 200)
    ended = run_command("{command} --backoff 1ms --workers 64 --rate 50")
    expect ended.exit_code == 0 and ended.stdout.starts_with("Settled: 200\n")
    expect Peers.calls.size == 200 and most_in_a_second(Peers.calls.map(call => call.at)) <= 50
    expect 3s <= Peers.calls[199].at - Peers.calls[0].at <= 5s
  })
}

test "slow answers lower the rate to N calls in each answer's time and 1.05 s"
    with Peers = approving_cards(delay_ms: 10_000), scenarios {
  with_tool(() => {
    write_last_attempts("ch_", 20)
    expect run_command("{command} --backoff 1ms --workers 20 --rate 5").exit_code == 0
    expect most_in_a_second(Peers.calls.map(call => call.at)) == 5
    expect 3 * 11s < Peers.calls[19].at - Peers.calls[0].at < 3 * 11_100ms
  })
}

test "items that the rate keeps out of --for stay due, and a later run counts only its own calls"
    with Peers = approving_cards(), scenarios {
  with_tool(() => {
    write_last_attempts("ch_", 20)
    start = Clock.now()
    first = run_command("{command} --backoff 1ms --workers 8 --rate 2 --for 2s")
    expect first.exit_code == 0 and Peers.calls.size == 4 and Clock.now() - start < 2s
    expect first.stdout.count("1 of 2 attempts  next at 2027-03-01T09:00:00.") == 16

    expect run_command("{command} --rate 2 --for 500ms").exit_code == 0 and Peers.calls.size == 6
    expect run_command("{command} --for 500ms").stdout.starts_with("Settled: 20\n")
    expect most_in_a_second(Peers.calls.map(call => call.at)) == 18
  })
}

test "Ctrl-C doesn't wait for items that are waiting their turn, and not even a kill counts them"
    with Peers = approving_cards(), scenarios {
  (signal, exit_code) = each((unix.SignalKind.int, 130), (unix.SignalKind.kill, 137))
  with_tool(() => {
    write_last_attempts("ch_", 20)
    process = start_command("{command} --backoff 1ms --workers 8 --rate 1")
    wait(1500ms)
    process.signal(signal)
    expect process.wait_for_exit(100ms) == exit_code and Peers.calls.size == 2

    report = run_command("{command} --for 0s").stdout
    expect report.count("1 of 2 attempts  next at") == 18 and not report.contains("MAY HAVE")
    expect process.stdout() == if signal is :int { report } else { "" }
  })
}

test "setting the date neither makes room under --rate nor takes it away"
    with Peers = approving_cards(), scenarios {
  with_tool(() => {
    write_last_attempts("ch_", 20)
    expect run_command("{command} --backoff 1ms --for 0s").exit_code == 0
    wait(2h)

    // The date is set after the first calls have ended, and before two waiting workers look for
    // room.
    set_peer("cards", :slow(500ms))
    process = start_command("{command} --rate 2")
    wait(700ms)
    move_clock(each(-1h, 1h))
    wait(2300ms)
    expect Peers.calls.size == 4
    expect process.wait_for_exit(1m) == 0
  })
}

test "--rate changes nothing in the report, and has to be from 1 to 100,000" with scenarios {
  without_processor(() => {
    write_file("items.csv", "id,attempts,cap\nch_1,1,4\nch_2,2,4\nch_3,0,4\nch_4,4,4\n")
    for rate in ["0", "2.5", "100001"] {
      refused = run_command("{command} --for 0s --rate {rate}")
      expect refused.exit_code == 2 and refused.stdout == "" and refused.stderr.contains("--rate")
    }

    lowest = run_command("{command} --for 0s --rate 1")
    expect lowest.exit_code == 0
    expect lowest.stdout == """
      Settled: 0
      Still due: 3
        ch_1  1 of 4 attempts  next at 2072-01-01T00:00:00.000Z, after a blackout
        ch_2  2 of 4 attempts  next at 2072-01-01T00:00:00.000Z, after a blackout
        ch_3  0 of 4 attempts  next at 2072-01-01T00:00:00.000Z, after a blackout
      Given up: 1
        ch_4  4 of 4 attempts  reached its cap

      """

    highest = run_command("{command} --for 0s --rate 100000 --workers 64 --report csv")
    expect highest.exit_code == 0
    expect highest.stdout == """
      id,status,attempts,cap,next_at,note,key
      ch_1,due,1,4,2072-01-01T00:00:00.000Z,after a blackout,
      ch_2,due,2,4,2072-01-01T00:00:00.000Z,after a blackout,
      ch_3,due,0,4,2072-01-01T00:00:00.000Z,after a blackout,
      ch_4,given_up,4,4,,reached its cap,

      """
  })
}

test "--rate changes nothing that findings do" with scenarios {
  without_processor(() => {
    write_file("items.csv", "id,attempts,cap\nch_1,1,20\nch_2,1,20\nch_3,1,20\n")
    write_journal([
      journal_line(
        "ch_1",
        12,
        20,
        :given_up("key_too_old"),
        open_attempt: 11,
        open_since: long_ago,
      ),
      journal_line(
        "ch_2",
        16,
        20,
        :given_up("key_too_old"),
        open_attempt: 10,
        open_since: long_ago,
      ),
      journal_line("ch_3", 2, 20, :given_up("key_too_old"), open_attempt: 2, open_since: long_ago),
    ])

    write_findings([
      "ch_1,not_charged,ch_1:11,12",
      "ch_2,not_charged,ch_2:10,10",
      "ch_3,charged,ch_3:2,2",
    ])

    ended = run_command("{with_findings} --for 0s --rate 1 --report csv")
    expect ended.exit_code == 0 and ended.stderr.contains("out of date")
    expect ended.stdout == """
      id,status,attempts,cap,next_at,note,key
      ch_1,due,12,20,2072-01-01T00:00:00.000Z,after a blackout,
      ch_2,given_up,16,20,,key too old,ch_2:10
      ch_3,settled,2,20,,confirmed by hand,

      """
  })
}
