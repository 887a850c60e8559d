#!/usr/bin/env -S python3 -B
"""Leaves the log unread for 80 s, as an open pager does. In the second run, connections are being
set up as the pipe fills. Run it in an empty folder, with the built program in PROGRAM."""
import sys
import time
from pathlib import Path

sys.path.insert(0, str(Path(__file__).resolve().parent.parent / "test"))
from harness import Handler, HttpsApprover, finish, run, start, write_inputs


class ClosesEachConnection(Handler):
    def end_headers(self):
        self.send_header("connection", "close")
        super().end_headers()


write_inputs(f"ch_{n}" for n in range(2000))
for workers, handler in [(4, Handler), (64, ClosesEachConnection)]:
    processor = HttpsApprover(connect_seconds=0.12, answer_seconds=0.01, handler=handler)
    run("--backoff 1ms --for 0s", state=f"{workers}")
    process = start(f"--workers {workers} --for 10m", processor, state=f"{workers}")
    time.sleep(80)
    report, log = finish(process, timeout=300)

    assert report.startswith("Settled: 2000\n"), (workers, report[-300:])
    assert len(processor.calls) == log.count('outcome="approved"') == 2000
