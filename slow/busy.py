#!/usr/bin/env -S python3 -B
"""Works 40,000 items with 1,000 workers, who all wait for the one journal. Its syncs can take
minutes, so the gate doesn't run it. Run it in an empty folder, with the built program in PROGRAM."""
import sys
from pathlib import Path

sys.path.insert(0, str(Path(__file__).resolve().parent.parent / "test"))
from harness import Approver, run, write_inputs

SIZE = 40_000

write_inputs(f"ch_{n}" for n in range(SIZE))
report, log = run("--backoff 1ms --workers 1000", Approver(answer_seconds=0.2), timeout=900)

assert report.startswith(f"Settled: {SIZE}\n"), report[:300]
assert "waiting for the lock" not in log
