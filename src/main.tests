// Runs the real main on a simulated machine, whose clock starts just after 09:00 UTC on 2027-03-01.
// The other tests that do so are in scenes/, with a file for each subject.
import server/scenarios { CommandResult, Peers, peer_address, run_command }
import ./scenes/fake_cards { StrictCards }
import ./scenes/helpers { command, final_report, items_file }

with Peers = StrictCards {}

pub fn with_tool(scene: fn()) {
  scenarios.run(
    main,
    autostart: false,
    settings: ["PROCESSOR_URL={peer_address("cards")}", "PROCESSOR_TOKEN=secret"],
    files: [("items.csv", items_file), ("blackouts.csv", "start,end\n")],
    scene,
  )
}

// Neither PROCESSOR_URL nor PROCESSOR_TOKEN is set, and one window lasts until 2072.
pub fn without_processor(scene: fn()) {
  windows = "start,end\n2020-01-01T00:00:00Z,2072-01-01T00:00:00Z\n"
  scenarios.run(main, autostart: false, files: [("blackouts.csv", windows)], scene)
}

test "a batch is worked to its end, and a second run only reports" with scenarios {
  with_tool(() => {
    first = run_command(command)
    expect first.exit_code == 0 and first.stdout == final_report
    expect first.stderr.contains(`attempt item="paid" outcome="approved" attempts=2 cap=4`)
    expect first.stderr.contains(`given up item="broke" reason="reached_cap" attempts=3 cap=3`)
    expect run_command(command) == CommandResult { stdout: final_report }
    expect Peers.calls.size == 4
  })
}
