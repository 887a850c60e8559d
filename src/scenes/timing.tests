// When an attempt is made: its backoff, --for and the date.
import server/scenarios { Peers, move_clock, run_command, start_command, wait, write_file }
import /src/main { with_tool }
import ./fake_cards { StrictCards }
import ./helpers { command }

with Peers = StrictCards {}

test "the waits double from --backoff, and stop at --max-backoff" with scenarios {
  (options, first, longest) = each(("", 15m, 24h), (" --backoff 1m --max-backoff 5m", 1m, 5m))
  with_tool(() => {
    write_file("items.csv", "id,attempts,cap\npatient,1,11\n")
    var previous = Clock.now(), shortest = first
    expect start_command("{command} --for 200h{options}").wait_for_exit(200h) == 0
    for call in Peers.calls {
      expect shortest <= call.at - previous < shortest * 3 / 2 + 5s
      previous = call.at
      shortest = min(shortest * 2, longest)
    }

    expect Peers.calls.size == 10
  })
}

test "items that are loaded together come due at different times" with scenarios {
  with_tool(() => {
    write_file("items.csv", "id,attempts,cap\n" + List.filled_by(40, n => "{n},1,2\n").join(""))
    times = run_command("{command} --for 0s").stdout
      .lines()
      .filter_map(line => line.cut_text("next at 2027-03-01T").1)
    expect times.size == 40 and Set.of(times).size > 30
    expect times.any(time => time < "09:17") and times.any(time => time > "09:21")
  })
}

test "a run starts no attempt after --for, and leaves none that's due before" with scenarios {
  (options, run_time) = each(("", 8h), (" --for 1h", 1h))
  with_tool(() => {
    write_file("items.csv", "id,attempts,cap\npatient,1,11\n")
    end = Clock.now() + run_time
    backoff = run_time / 8
    ended = run_command("{command} --backoff {backoff} --max-backoff {backoff}{options}")
    expect ended.exit_code == 0
    expect end - backoff * 3 / 2 < Peers.calls[Peers.calls.size - 1].at < end + 5s
  })
}

test "a worker that's asleep notices the date being set forward" with scenarios {
  with_tool(() => {
    process = start_command("{command} --backoff 1h")
    wait(1m)
    move_clock(2h)
    wait(2m)
    expect Peers.calls.size == 3
    expect process.wait_for_exit(8h) == 0
  })
}

test "an attempt isn't made early if the date is set back" with scenarios {
  with_tool(() => {
    due_from = Clock.now() + 15m
    process = start_command(command)
    wait(14m)
    move_clock(-1h)
    wait(1h)
    expect Peers.calls.is_empty()
    expect process.wait_for_exit(8h) == 0 and Peers.calls.all(call => call.at >= due_from)
  })
}
