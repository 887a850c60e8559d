#!/usr/bin/env python3
"""Stops reading the built program's log, as a pager does, until the program comes to rest. Wherever
that catches the workers, each call has to end and be saved without the reader, or it could time out
while it waits. A simulation's log is always read."""
import json
import os
import signal
import subprocess
import sys
import time
from pathlib import Path

sys.dont_write_bytecode = True
sys.path.insert(0, str(Path(__file__).resolve().parent.parent / "demo"))
from processor import Processor

SIZE = 600
PADDING = "x" * 500  # Long ids fill the pipe sooner.
called = []


class Approver(Processor):
    def retry(self, item, key):
        called.append(item)
        time.sleep(0.01)
        return "approved"


def statuses(state):
    lines = Path(state, "journal").read_text().split("\n")[:-1]
    return {item["id"]: item["status"] for item in (json.loads(line[9:]) for line in lines)}


def is_at_rest(state):
    before = statuses(state)
    time.sleep(1)
    settled = {id for id, status in before.items() if status == "settled"}
    is_all_saved = settled == set(called) and "in_flight" not in before.values()
    return settled and is_all_saved and statuses(state) == before


Approver(int(os.environ["PORT"])).start()
settings = {**os.environ, "PROCESSOR_URL": os.environ["URL"], "PROCESSOR_TOKEN": "secret"}
rows = "".join(f"{PADDING}{n},1,2\n" for n in range(SIZE))
Path("items.csv").write_text("id,attempts,cap\n" + rows)
Path("blackouts.csv").write_text("start,end\n")

for ending, workers, exit_code in [
    ("read", 8, 0),
    ("read", 200, 0),
    ("close", 64, 0),
    ("terminate", 64, -signal.SIGTERM),
]:
    state = f"{ending}{workers}"
    options = f"items.csv --blackouts blackouts.csv --state {state} --workers {workers}"
    command = [os.environ["PROGRAM"], *options.split()]
    subprocess.run([*command, "--backoff", "1ms", "--for", "0s"], check=True, capture_output=True)
    called.clear()
    with open("report", "w") as report:
        run = subprocess.Popen(command, env=settings, stdout=report, stderr=subprocess.PIPE)
    try:
        assert any(is_at_rest(state) for _ in range(30)), "calls are waiting for the log's reader"
        assert len(called) < SIZE, "the run didn't wait for the log's reader"
        if ending == "read":
            assert run.stderr.read().count(b'outcome="approved"') == len(called) == SIZE
        elif ending == "close":
            run.stderr.close()
        else:
            run.terminate()
        assert run.wait(30) == exit_code, (ending, run.returncode)
    finally:
        run.kill()

    assert Path("report").read_text().startswith(f"Settled: {len(called)}\n")
