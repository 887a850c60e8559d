#!/usr/bin/env python3
"""Puts a copy in the place of --state while the built program has calls in flight. Only a real run
has a working folder that can be moved, and limits that follow where a path leads."""
import os
import queue
import subprocess
import sys
import threading
from pathlib import Path

sys.dont_write_bytecode = True
sys.path.insert(0, str(Path(__file__).resolve().parent.parent / "demo"))
from processor import Processor

calls = queue.Queue()
has_moved = threading.Event()


class Approver(Processor):
    def retry(self, item, key):
        calls.put(key)
        has_moved.wait(20)
        return "approved"


Approver(int(os.environ["PORT"])).start()
settings = {**os.environ, "PROCESSOR_URL": os.environ["URL"], "PROCESSOR_TOKEN": "secret"}
Path("items.csv").write_text("id,attempts,cap\n" + "".join(f"{n},1,2\n" for n in range(8)))
Path("blackouts.csv").write_text("start,end\n")
top = Path.cwd()
command = [os.environ["PROGRAM"], top / "items.csv", "--blackouts", top / "blackouts.csv"]

# Each has the run's working folder, how it's set up and moved, and where the run's own state ends.
for job, prepare, move, original in [
    ("a", "mkdir a", "mv a/st a/old; cp -a a/old a/st", "a/old"),
    ("b", "mkdir -p b/old; ln -s old b/st", "cp -a b/old b/new; ln -sfn new b/st", "b/old"),
    ("c", "mkdir c", "mv c old; cp -a old c", "old/st"),
]:
    has_moved.clear()
    subprocess.run(prepare, shell=True, check=True)
    pipes = {"stdout": subprocess.PIPE, "stderr": subprocess.PIPE, "text": True}
    run = subprocess.Popen([*command, "--state", "st", "--backoff", "1ms"], cwd=job, env=settings, **pipes)
    try:
        for _ in range(4):
            calls.get(timeout=20)
        subprocess.run(move, shell=True, check=True)
        copied = Path(job, "st/journal").read_text()
        has_moved.set()
        log = run.communicate(timeout=60)[1]
    finally:
        run.kill()

    assert run.returncode == 3 and "--state" in log, (move, log)
    assert calls.empty() and Path(job, "st/journal").read_text() == copied, move
    report = subprocess.run([*command, "--state", original, "--for", "0s"], **pipes).stdout
    assert report.startswith("Settled: 4\n") and "Still due: 4\n" in report, (move, log, report)
