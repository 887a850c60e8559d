#!/usr/bin/env -S python3 -B
"""Has the processor take a call on a connection that was used before, and hang up. An HTTP client
may then send the call again by itself, which would go over the cap. Only real connections are
reused, so a simulation doesn't show this."""
from harness import Handler, StandIn, run, write_inputs

calls = []  # (the caller's port, the key)


class HangsUpOnSecondCall(Handler):
    def do_POST(self):
        calls.append((self.client_address[1], self.headers["idempotency-key"]))
        if len(calls) == 2:
            self.rfile.read(int(self.headers["content-length"]))
            self.close_connection = True
        else:
            super().do_POST()


write_inputs(["broke"], cap=3)
report, _ = run("--backoff 1ms", StandIn(HangsUpOnSecondCall), exit_code=1, timeout=60)

assert [key for _, key in calls] == ["broke:2", "broke:3"], calls
assert calls[0][0] == calls[1][0], "the connection wasn't reused, so this test shows nothing"
assert "MAY HAVE BEEN CHARGED: no answer for key broke:3" in report
