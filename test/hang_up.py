#!/usr/bin/env python3
"""Has the processor take a call on a connection that was used before, and hang up. An HTTP client
may then send the call again by itself, which would go over the cap. Only real connections are
reused, so a simulation doesn't show this."""
import os
import subprocess
import sys
from pathlib import Path

sys.dont_write_bytecode = True
sys.path.insert(0, str(Path(__file__).resolve().parent.parent / "demo"))
from processor import Handler, Processor

calls = []  # (the caller's port, the key)


class HangsUpOnSecondCall(Handler):
    def do_POST(self):
        calls.append((self.client_address[1], self.headers["idempotency-key"]))
        if len(calls) == 2:
            self.rfile.read(int(self.headers["content-length"]))
            self.close_connection = True
        else:
            super().do_POST()


processor = Processor(int(os.environ["PORT"]))
processor.RequestHandlerClass = HangsUpOnSecondCall
processor.start()

Path("items.csv").write_text("id,attempts,cap\nbroke,1,3\n")
Path("blackouts.csv").write_text("start,end\n")
options = "items.csv --blackouts blackouts.csv --state state --backoff 1ms"
settings = {**os.environ, "PROCESSOR_URL": os.environ["URL"], "PROCESSOR_TOKEN": "secret"}
command = [os.environ["PROGRAM"], *options.split()]
ended = subprocess.run(command, env=settings, capture_output=True, text=True, timeout=60)

assert [key for _, key in calls] == ["broke:2", "broke:3"], calls
assert calls[0][0] == calls[1][0], "the connection wasn't reused, so this test shows nothing"
assert ended.returncode == 1 and "MAY HAVE BEEN CHARGED: no answer for key broke:3" in ended.stdout
