#!/usr/bin/env -S python3 -B
"""Stops reading the built program's log, as a pager does, until the program comes to rest. Wherever
that catches the workers, each call has to end and be saved without the reader, or it could time out
while it waits. A simulation's log is always read."""
import json
import signal
import time
from pathlib import Path

from harness import Approver, run, start, write_inputs

SIZE = 600
PADDING = "x" * 500  # Long ids fill the pipe sooner.


def statuses(state):
    lines = Path(state, "journal").read_text().split("\n")[:-1]
    return {item["id"]: item["status"] for item in (json.loads(line[9:]) for line in lines)}


def is_at_rest(state, calls):
    before = statuses(state)
    time.sleep(1)
    settled = {id for id, status in before.items() if status == "settled"}
    is_all_saved = settled == {call.item for call in calls} and "in_flight" not in before.values()
    return settled and is_all_saved and statuses(state) == before


write_inputs(f"{PADDING}{n}" for n in range(SIZE))

for ending, workers, exit_code in [
    ("read", 8, 0),
    ("read", 200, 0),
    ("close", 64, 0),
    ("terminate", 64, -signal.SIGTERM),
]:
    state = f"{ending}{workers}"
    run("--backoff 1ms --for 0s", state=state)
    processor = Approver(answer_seconds=0.01)
    calls = processor.calls
    with open("report", "w") as report:
        process = start(f"--workers {workers}", processor, state, stdout=report)
    try:
        assert any(is_at_rest(state, calls) for _ in range(30)), "calls are waiting for the reader"
        assert len(calls) < SIZE, "the run didn't wait for the log's reader"
        if ending == "read":
            assert process.stderr.read().count('outcome="approved"') == len(calls) == SIZE
        elif ending == "close":
            process.stderr.close()
        else:
            process.terminate()
        assert process.wait(30) == exit_code, (ending, process.returncode)
    finally:
        process.kill()

    assert Path("report").read_text().startswith(f"Settled: {len(calls)}\n")
