#!/usr/bin/env -S python3 -B
"""Has the processor answer 429 with a Retry-After, and hang up partway through the body, as an
overloaded one may. A simulated processor always sends a whole answer."""
from harness import Handler, StandIn, run, write_inputs

keys = []


class BreaksOff(Handler):
    def do_POST(self):
        keys.append(self.headers["idempotency-key"])
        self.rfile.read(int(self.headers["content-length"]))
        self.wfile.write(b"HTTP/1.1 429 Busy\r\nretry-after: 3600\r\ncontent-length: 99\r\n\r\nslow")
        self.close_connection = True


write_inputs(["a"], cap=3)
report, _ = run("--backoff 1ms --for 30m", StandIn(BreaksOff), exit_code=1, timeout=60)

assert keys == ["a:2"], keys
assert "Still due: 1\n  a  1 of 3 attempts" in report, report
