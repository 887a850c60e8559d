#!/usr/bin/env -S python3 -B
"""Works a batch with the built program at a low --rate and at the highest, on the real clock. A
busy machine can make any call arrive late, so this checks that none arrives early, and
src/scenes/rate.tests checks each span of a second. ITEMS sets the larger batch's size."""
import os
import time

from harness import Approver, run, write_inputs

for size, rate in [(200, 50), (int(os.environ.get("ITEMS", 2000)), 100_000)]:
    write_inputs(range(size))
    processor = Approver()
    began = time.monotonic()
    report, _ = run(f"--backoff 1ms --workers 64 --rate {rate}", processor, state=f"{rate}")

    assert report.startswith(f"Settled: {size}\n") and len(processor.calls) == size
    for earlier_calls, call in enumerate(processor.calls):
        assert call.at - began > earlier_calls // rate, (rate, earlier_calls, call.at - began)
