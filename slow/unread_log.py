#!/usr/bin/env python3
"""Leaves the log unread for 80 s, as an open pager does. In the second run, connections are being
set up as the pipe fills. Run it in an empty folder, with the built program in PROGRAM."""
import os
import subprocess
import sys
import time
from pathlib import Path

sys.dont_write_bytecode = True
sys.path.insert(0, str(Path(__file__).resolve().parent.parent / "test"))
from https_processor import HttpsApprover
from processor import Handler


class ClosesEachConnection(Handler):
    def end_headers(self):
        self.send_header("connection", "close")
        super().end_headers()


Path("items.csv").write_text("id,attempts,cap\n" + "".join(f"ch_{n},1,2\n" for n in range(2000)))
Path("blackouts.csv").write_text("start,end\n")
for workers, handler in [(4, Handler), (64, ClosesEachConnection)]:
    processor = HttpsApprover(connect_seconds=0.12, answer_seconds=0.01)
    processor.RequestHandlerClass = handler
    processor.start()
    options = f"items.csv --blackouts blackouts.csv --state {workers} --workers {workers}"
    command = [os.environ["PROGRAM"], *options.split()]
    subprocess.run([*command, "--backoff", "1ms", "--for", "0s"], check=True, capture_output=True)
    pipes = {"stdout": subprocess.PIPE, "stderr": subprocess.PIPE, "text": True}
    run = subprocess.Popen([*command, "--for", "10m"], env=processor.settings, **pipes)
    time.sleep(80)
    report, log = run.communicate(timeout=300)

    assert run.returncode == 0, log[-300:]
    assert report.startswith("Settled: 2000\n"), (workers, report[-300:])
    assert len(processor.arrivals) == log.count('outcome="approved"') == 2000
