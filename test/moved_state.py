#!/usr/bin/env -S python3 -B
"""Puts a copy in the place of --state while the built program has calls in flight. Only a real run
has a working folder that can be moved, and limits that follow where a path leads."""
import subprocess
from pathlib import Path

from harness import Approver, finish, run, start, wait_until, write_inputs

write_inputs(range(8))

# Each has the run's working folder, how it's set up and moved, and where the run's own state ends.
for job, prepare, move, original in [
    ("a", "mkdir a", "mv a/st a/old; cp -a a/old a/st", "a/old"),
    ("b", "mkdir -p b/old; ln -s old b/st", "cp -a b/old b/new; ln -sfn new b/st", "b/old"),
    ("c", "mkdir c", "mv c old; cp -a old c", "old/st"),
]:
    processor = Approver()
    processor.may_answer.clear()
    subprocess.run(prepare, shell=True, check=True)
    process = start("--backoff 1ms", processor, state="st", cwd=job)
    try:
        wait_until(lambda: len(processor.calls) >= 4, 20, "each worker should have made a call")
        subprocess.run(move, shell=True, check=True)
        copied = Path(job, "st/journal").read_text()
        processor.may_answer.set()
        _, log = finish(process, exit_code=3, timeout=60)
    finally:
        process.kill()

    assert "--state" in log, (move, log)
    assert len(processor.calls) == 4 and Path(job, "st/journal").read_text() == copied, move
    report, _ = run("--for 0s", state=original)
    assert report.startswith("Settled: 4\n") and "Still due: 4\n" in report, (move, log, report)
