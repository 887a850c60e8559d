#!/usr/bin/env python3
"""Has the processor answer 429 with a Retry-After, and hang up partway through the body, as an
overloaded one may. A simulated processor always sends a whole answer."""
import os
import subprocess
import sys
from pathlib import Path

sys.dont_write_bytecode = True
sys.path.insert(0, str(Path(__file__).resolve().parent.parent / "demo"))
from processor import Handler, Processor

keys = []


class BreaksOff(Handler):
    def do_POST(self):
        keys.append(self.headers["idempotency-key"])
        self.rfile.read(int(self.headers["content-length"]))
        self.wfile.write(b"HTTP/1.1 429 Busy\r\nretry-after: 3600\r\ncontent-length: 99\r\n\r\nslow")
        self.close_connection = True


processor = Processor(int(os.environ["PORT"]))
processor.RequestHandlerClass = BreaksOff
processor.start()

Path("items.csv").write_text("id,attempts,cap\na,1,3\n")
Path("blackouts.csv").write_text("start,end\n")
options = "items.csv --blackouts blackouts.csv --state state --backoff 1ms --for 30m"
settings = {**os.environ, "PROCESSOR_URL": os.environ["URL"], "PROCESSOR_TOKEN": "secret"}
command = [os.environ["PROGRAM"], *options.split()]
ended = subprocess.run(command, env=settings, capture_output=True, text=True, timeout=60)

assert keys == ["a:2"], keys
assert ended.returncode == 1 and "Still due: 1\n  a  1 of 3 attempts" in ended.stdout, ended.stdout
