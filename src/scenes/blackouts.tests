// No attempt is made in a blackout window.
import server/scenarios { Peers, run_command, set_peer_deadline, write_file }
import /src/main { with_tool }
import ./fake_cards { StrictCards }
import ./helpers { command, final_report }

with Peers = StrictCards {}

test "items in a blackout are still due at its end, when a later run takes them" with scenarios {
  with_tool(() => {
    write_file("blackouts.csv", "start,end\n2027-03-01T09:10:00Z,2027-03-01T12:00:00Z\n")
    first = run_command("{command} --for 2h")
    expect first.stdout.count("next at 2027-03-01T12:00:00.000Z, after a blackout") == 3
    expect first.stderr.count("postponed") == 3 and Peers.calls.is_empty()

    expect run_command(command).stdout == final_report
    expect "{Peers.calls[0].at}".starts_with("2027-03-01T12:00:0")
  })
}

test "a window that's corrected or called off no longer holds items back" with scenarios {
  windows = each("", "2027-03-01T09:10:00Z,2027-03-01T12:00:00Z\n")
  with_tool(() => {
    write_file("blackouts.csv", "start,end\n2027-03-01T09:10:00Z,2072-03-01T12:00:00Z\n")
    expect run_command(command).stdout.count("next at 2072-") == 3

    write_file("blackouts.csv", "start,end\n{windows}")
    expect run_command(command).stdout == final_report
    expect "{Peers.calls[0].at}" >= if windows == "" { "2027-03-01T09:15" } else { "2027-03-01T12" }
  })
}

test "whatever fails, no call comes in a window or before its backoff" with scenarios {
  with_tool(() => {
    write_file("items.csv", "id,attempts,cap\nbroke,1,3\n")
    write_file("blackouts.csv", "start,end\n2027-03-01T09:10:00Z,2027-03-01T10:00:00Z\n")
    set_peer_deadline("cards", 0s)
    _ = simulate(() => run_command(command))
    expect run_command(command).stdout.contains("broke  3 of 3 attempts")
    expect Peers.calls.all(call => "{call.at}" >= "2027-03-01T10:00:00")
    if Peers.calls is [first, second] { expect second.at - first.at >= 30m }
  })
}
