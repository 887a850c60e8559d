#!/usr/bin/env -S python3 -B
"""Has the processor hang up while the log's pipe is full. Stet's HTTP client logs that itself, and
the run has to save the attempt's end without waiting for a reader. This fails if the workers don't
have an HTTP pool of their own."""
import os
from contextlib import suppress
from pathlib import Path

from harness import Handler, StandIn, run, start, wait_until, write_inputs


class HangsUp(Handler):
    def do_POST(self):
        self.rfile.read(int(self.headers["content-length"]))
        self.close_connection = True


def full_pipe():
    reader, writer = os.pipe()
    os.set_blocking(writer, False)
    with suppress(BlockingIOError):
        while True:
            os.write(writer, b"\n")
    os.set_blocking(writer, True)
    return reader, writer


write_inputs(["a"])
run("--backoff 1ms --for 0s")
reader, writer = full_pipe()
process = start("--for 1m", StandIn(HangsUp), stderr=writer)
os.close(writer)
try:
    journal = Path("state/journal")
    wait_until(lambda: "reached_cap" in journal.read_text(), 30, "a call is waiting for the reader")
    with open(reader) as log:
        assert "no result from the processor" in log.read()
    assert process.wait(30) == 1
finally:
    process.kill()
