#!/usr/bin/env -S python3 -B
"""Counts the calls that a processor reads in each second, over https connections that take 120 ms
to set up and are then kept alive."""
from harness import HttpsApprover, run, write_inputs

for size, rate, workers in [(30, 4, 4), (300, 50, 64)]:
    write_inputs(range(size))
    processor = HttpsApprover(connect_seconds=0.12, answer_seconds=0.04)
    report, _ = run(f"--backoff 1ms --workers {workers} --rate {rate}", processor, state=f"{rate}")

    assert report.startswith(f"Settled: {size}\n")
    times = [call.at for call in processor.calls]
    most = max(sum(first <= at <= first + 1 for at in times) for first in times)
    assert most <= rate, f"it read {most} calls in a second at --rate {rate}"
