// What each of the processor's results does to an item.
import server/scenarios { CommandResult, FakeResponse, Peers, run_command, write_file }
import /src/main { with_tool }
import ./fake_cards { Call, ScriptedCards, response_for }
import ./helpers { command }

// An id says how it's answered, as in "unknown_charge.7". If it ends in ".lost", its first call
// gets a 500.
fn answer_by_id(call: Call, earlier: [Call]) -> FakeResponse {
  is_first = not earlier.any(made => made.id == call.id)
  if is_first and call.id.ends_with(".lost") { return FakeResponse { status: 500 } }
  response_for(call.id.cut('.').0)
}

// Each result in the API, how many calls it allows an item that has had 1 of 3 attempts, and how
// the report then ends that item's line.
table ApiResult  | calls: Int | ending: Str {
  approved       | 1          | "2 of 3 attempts"
  soft_decline   | 2          | "3 of 3 attempts  reached its cap"
  hard_decline   | 1          | "2 of 3 attempts  hard decline"
  unknown_charge | 1          | "1 of 3 attempts  unknown charge"
}

test "any mix of results finishes every item, with no pause and no failure" (
  results: [ApiResult; 6],
) with Peers = ScriptedCards { script: answer_by_id }, scenarios {
  with_tool(() => {
    ids = List.filled_by(results.size, n => "{results[n].name}.{n}")
    write_file("items.csv", "id,attempts,cap\n" + ids.map(id => "{id},1,3\n").join(""))

    // The shortest pause is 1 s.
    ended = run_command("{command} --backoff 1ms --workers 2 --for 900ms")
    expect ended.exit_code == 0
    expect run_command(command) == CommandResult { stdout: ended.stdout }
    for n, id in ids {
      expect Peers.calls.count(call => call.id == id) == results[n].calls
      expect ended.stdout.lines()
        .any(line => line.starts_with("  {id} ") and line.ends_with(results[n].ending))
    }
  })
}

test "an unknown charge is called once, and given up"
    with Peers = ScriptedCards { script: answer_by_id }, scenarios {
  with_tool(() => {
    write_file("items.csv", "id,attempts,cap\nunknown_charge.1,1,2\n")
    runs = List.filled_by(3, _ => run_command("{command} --for 1h"))
    expect Peers.calls.size == 1
    for ended in runs {
      expect ended.exit_code == 0
      expect ended.stdout.ends_with(
        "Given up: 1\n  unknown_charge.1  1 of 2 attempts  unknown charge\n"
      )
    }
  })
}

test "an unknown charge still shows an earlier unanswered key"
    with Peers = ScriptedCards { script: answer_by_id }, scenarios {
  with_tool(() => {
    write_file("items.csv", "id,attempts,cap\nunknown_charge.lost,1,3\n")
    ended = run_command(command)
    expect ended.exit_code == 0 and Peers.calls.size == 2
    expect ended.stdout.ends_with(
      "2 of 3 attempts  unknown charge, MAY HAVE BEEN CHARGED: no answer for key unknown_charge.lost:2\n"
    )
  })
}
