#!/usr/bin/env python3
"""Works a batch with the built program at a low --rate and at the highest, on the real clock. A
busy machine can make any call arrive late, so this checks that none arrives early, and
src/main.tests checks each span of a second. ITEMS sets the larger batch's size."""
import os
import subprocess
import sys
import time
from pathlib import Path

sys.dont_write_bytecode = True
sys.path.insert(0, str(Path(__file__).resolve().parent.parent / "demo"))
from processor import Processor

arrivals = []


class Approver(Processor):
    def retry(self, item, key):
        with self.lock:
            arrivals.append(time.monotonic())
        return "approved"


Approver(int(os.environ["PORT"])).start()
Path("blackouts.csv").write_text("start,end\n")
settings = {**os.environ, "PROCESSOR_URL": os.environ["URL"], "PROCESSOR_TOKEN": "secret"}

for size, rate in [(200, 50), (int(os.environ.get("ITEMS", 2000)), 100_000)]:
    Path("items.csv").write_text("id,attempts,cap\n" + "".join(f"{n},1,2\n" for n in range(size)))
    options = f"--blackouts blackouts.csv --state {rate} --backoff 1ms --workers 64 --rate {rate}"
    command = [os.environ["PROGRAM"], "items.csv", *options.split()]
    arrivals.clear()
    began = time.monotonic()
    ended = subprocess.run(command, env=settings, capture_output=True, text=True)

    assert ended.returncode == 0, ended.stderr[-2000:]
    assert ended.stdout.startswith(f"Settled: {size}\n") and len(arrivals) == size
    for earlier_calls, at in enumerate(arrivals):
        assert at - began > earlier_calls // rate, (rate, earlier_calls, at - began)
