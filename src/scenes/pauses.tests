// The workers pause when a call gets no result, and for a Retry-After.
import server/scenarios {
  FakeResponse, Peers, power_loss, run_command, set_peer, start_command, wait, write_file,
}
import /src/main { with_tool }
import ./fake_cards { Call, ScriptedCards, StrictCards, approving_cards, response_for }
import ./helpers { FewItems, Hours, command, final_report, write_last_attempts }

with Peers = StrictCards {}

fn refuse_bad_ids(call: Call, _earlier: [Call], status: Int) -> FakeResponse {
  if call.id.starts_with("bad") { FakeResponse { status } } else { response_for("soft_decline") }
}

// The answer takes a second.
fn ask_to_wait(_call: Call, _earlier: [Call], status: Int, retry_after: Duration) -> FakeResponse {
  FakeResponse { status, headers: [("retry-after", "{retry_after.seconds()}")], delay_ms: 1000 }
}

type RunEnd = interrupted | killed | power_cut

// A run that has `count` items of its own or the first run's, and the time until the next.
data Visit { has_own_items: Bool, count: FewItems, longest: Hours, end: RunEnd, gap: Hours }

test "a processor that turns every call away costs no attempts, and isn't hammered" with scenarios {
  with_tool(() => {
    set_peer("cards", each(:down, :status(401), :status(429)))
    ended = run_command("{command} --backoff 1s --for 10m")
    expect ended.exit_code == 1 and ended.stdout.contains("Still due: 3")
    expect 10 <= ended.stderr.count("attempt item=") <= 3 * 10

    set_peer("cards", :ok)
    expect run_command(command).stdout == final_report
  })
}

test "items that the processor refuses don't keep the others from being retried"
    with Peers = ScriptedCards { script: refuse_bad_ids(_, _, each(404, 422)) }, scenarios {
  with_tool(() => {
    rows = List.filled_by(60, n => "bad{n},1,9\ngood{n},1,4\n")
    write_file("items.csv", "id,attempts,cap\n" + rows.join(""))

    // Three backoffs take at most 2 hours and 38 minutes.
    ended = run_command("{command} --workers 2 --for 3h")
    expect ended.stdout.count("4 of 4 attempts") == 60
  })
}

test "a pause that the processor didn't ask for ends with its run" with scenarios {
  with_tool(() => {
    set_peer("cards", :status(500))
    write_last_attempts("ch_", 40)
    expect run_command("{command} --backoff 1ms --workers 1 --for 10m").exit_code == 1
    later = run_command("{command} --for 1s")
    expect later.stderr.contains("attempt item=") and not later.stderr.contains("waiting")
  })
}

test "every worker heeds a Retry-After" with Peers = StrictCards { busy_answers: 1 }, scenarios {
  with_tool(() => {
    ended = run_command(command)
    expect ended.exit_code == 0 and ended.stdout == final_report
    expect "{Peers.calls[0].at}" >= "2027-03-01T11:15"
  })
}

test "a processor that's down for maintenance isn't called again until its Retry-After"
    with Peers = StrictCards { busy_answers: 1, busy_status: 503 }, scenarios {
  with_tool(() => {
    expect run_command(command).exit_code == 0
    expect "{Peers.calls[0].at}" >= "2027-03-01T11:15"
  })
}

test "of five runs within a Retry-After, only the first calls"
    with Peers = ScriptedCards { script: ask_to_wait(_, _, 503, 1h) }, scenarios {
  with_tool(() => {
    write_last_attempts("ch_", 20)
    first = run_command("{command} --backoff 1ms --for 5m")
    expect first.exit_code == 1 and first.stdout.contains("Still due: 16")
    for _ in 0..4 {
      wait(10m)
      start = Clock.now()
      later = run_command("{command} --backoff 1ms --for 5m")
      expect Peers.calls.size == 4
      expect later.exit_code == 0 and later.stdout == first.stdout and Clock.now() - start < 1s
      expect later.stderr.contains(`waiting for a Retry-After until=2027-03-01T10:00:01`)
    }
  })
}

test "however runs end, and whichever items they load, none calls during a Retry-After" (
  visits: [Visit; 3],
  hours: Hours,
  is_counted: Bool,
) with Peers = approving_cards(), scenarios {
  retry_after = hours * 1h + 30m
  Peers.script = ask_to_wait(_, _, if is_counted { 503 } else { 429 }, retry_after)
  with_tool(() => {
    for number, visit in visits {
      write_last_attempts(if visit.has_own_items { "run{number}_" } else { "run0_" }, visit.count)
      process = start_command("{command} --backoff 1ms --for 48h")
      if process.wait_for_exit(visit.longest * 1h + 1m) is none {
        // An answer only binds a later run once it's recorded.
        if Peers.calls.any(call => Clock.now() - call.at < 5s) { wait(5s) }
        match visit.end {
          :interrupted => process.signal(:int)
          :killed => process.signal(:kill)
          :power_cut => power_loss()
        }
      }

      wait(visit.gap * 1h + 1s)
    }

    // Calls that are under a second apart were in flight together.
    stay_away = min(retry_after, 24h)
    calls = Peers.calls.map(call => call.at)
    expect not calls.is_empty()
    expect calls.all(first => calls.all(later => not (1s <= later - first < 1s + stay_away)))
  })
}

test "a later run calls as soon as a killed run's Retry-After has passed, or after a day"
    with Peers = approving_cards(), scenarios {
  retry_after = each(2h, 100h)
  Peers.script = ask_to_wait(_, _, each(429, 503), retry_after)
  with_tool(() => {
    write_last_attempts("ch_", 2)
    first = start_command("{command} --backoff 1ms --workers 1 --for 48h")
    wait(1m)
    first.signal(:kill)
    wait(1m)

    // A run that only reports writes the journal anew.
    expect run_command("{command} --for 0s").exit_code == 0
    _ = start_command("{command} --workers 1 --for 48h")
    stay_away = min(retry_after, 24h)

    // A long wait moves the clock in jumps, which could time a call out.
    wait(stay_away - 5m)
    wait(5m)
    [earlier, later] = Peers.calls else panic("each run has made one call")
    expect stay_away + 1s <= later.at - earlier.at < stay_away + 2s
  })
}
