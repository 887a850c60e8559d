#!/usr/bin/env python3
"""Works 40,000 items with 1,000 workers, who all wait for the one journal. Its syncs can take
minutes, so the gate doesn't run it. Run it in an empty folder, with the built program in PROGRAM."""
import os
import subprocess
import sys
import time
from pathlib import Path

sys.dont_write_bytecode = True
sys.path.insert(0, str(Path(__file__).resolve().parent.parent / "demo"))
from processor import Processor

SIZE = 40_000


class Approver(Processor):
    def retry(self, item, key):
        time.sleep(0.2)
        return "approved"


processor = Approver(0)
processor.start()
Path("items.csv").write_text("id,attempts,cap\n" + "".join(f"ch_{n},1,2\n" for n in range(SIZE)))
Path("blackouts.csv").write_text("start,end\n")
url = f"http://127.0.0.1:{processor.server_port}"
settings = {**os.environ, "PROCESSOR_URL": url, "PROCESSOR_TOKEN": "secret"}
options = "items.csv --blackouts blackouts.csv --state state --backoff 1ms --workers 1000"
command = [os.environ["PROGRAM"], *options.split()]
ended = subprocess.run(command, env=settings, capture_output=True, text=True, timeout=900)

assert ended.returncode == 0, ended.stderr[-300:]
assert ended.stdout.startswith(f"Settled: {SIZE}\n"), ended.stdout[:300]
assert "waiting for the lock" not in ended.stderr
