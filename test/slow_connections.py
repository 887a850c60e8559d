#!/usr/bin/env python3
"""Counts the calls that a processor reads in each second, over https connections that take 120 ms
to set up and are then kept alive."""
import os
import subprocess
import sys
from pathlib import Path

sys.dont_write_bytecode = True
from https_processor import HttpsApprover

Path("blackouts.csv").write_text("start,end\n")
for size, rate, workers in [(30, 4, 4), (300, 50, 64)]:
    processor = HttpsApprover(connect_seconds=0.12, answer_seconds=0.04)
    processor.start()
    Path("items.csv").write_text("id,attempts,cap\n" + "".join(f"{n},1,2\n" for n in range(size)))
    options = f"--state {rate} --backoff 1ms --workers {workers} --rate {rate}"
    command = [os.environ["PROGRAM"], "items.csv", "--blackouts", "blackouts.csv", *options.split()]
    ended = subprocess.run(command, env=processor.settings, capture_output=True, text=True)

    assert ended.returncode == 0, ended.stderr[-2000:]
    assert ended.stdout.startswith(f"Settled: {size}\n")
    times = processor.arrivals
    most = max(sum(first <= at <= first + 1 for at in times) for first in times)
    assert most <= rate, f"it read {most} calls in a second at --rate {rate}"
