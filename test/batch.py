#!/usr/bin/env -S python3 -B
"""Works a large batch with the built program, through a kill and a blackout, and checks the rules
from the processor's side. ITEMS sets the batch's size."""
import os
import sys
import time
from collections import Counter
from datetime import datetime, timezone
from pathlib import Path

from harness import StandIn, start, write_inputs

SIZE = int(os.environ.get("ITEMS", 2000))
ATTEMPTS, CAP = 1, 5


class Watcher(StandIn):
    def __init__(self):
        self.calls = []  # (item, time)
        self.active = Counter()
        self.most_active = 0
        self.held_twice = []
        super().__init__()

    def retry(self, item, key):
        with self.lock:
            self.calls.append((item, time.time()))
            self.active[item] += 1
            self.most_active = max(self.most_active, len(self.active))
            if self.active[item] > 1:
                self.held_twice.append(item)
        time.sleep(0.02)
        with self.lock:
            self.active -= Counter([item])
        return super().retry(item, key)

    def handle_error(self, request, address):
        if not isinstance(sys.exc_info()[1], ConnectionError):  # The kill causes those.
            super().handle_error(request, address)


def start_run():
    with open("log", "a") as log:
        return start("--workers 32 --backoff 20ms", processor, stderr=log)


def timestamp(seconds):
    return datetime.fromtimestamp(seconds, timezone.utc).isoformat()


ids = [f"{('ch', 'broke', 'stolen', 'unknown')[n % 4]}_{n}" for n in range(SIZE)]
write_inputs(ids, ATTEMPTS, CAP)
processor = Watcher()

first = start_run()
while len(processor.calls) < SIZE // 2:
    assert first.poll() is None, Path("log").read_text()[-2000:]
    time.sleep(0.01)
first.kill()
first.wait()
time.sleep(1)  # The processor finishes the calls that the first run had sent.

calls_before = len(processor.calls)
window_end = int(time.time()) + 2
Path("blackouts.csv").write_text(f"start,end\n{timestamp(window_end - 60)},{timestamp(window_end)}\n")
second = start_run()
report = second.communicate()[0].splitlines()
assert second.returncode == 0, Path("log").read_text()[-2000:]

assert min(at for _, at in processor.calls[calls_before:]) >= window_end
assert max(Counter(item for item, _ in processor.calls).values()) == CAP - ATTEMPTS
assert processor.held_twice == [] and 1 < processor.most_active <= 32

payable = sorted(id for id in ids if id.startswith("ch"))
assert all(list(processor.results[id].values()).count("approved") == 1 for id in payable)
assert [line.split()[0] if line.startswith(" ") else line for line in report] == [
    f"Settled: {len(payable)}",
    *payable,
    "Still due: 0",
    f"Given up: {SIZE - len(payable)}",
    *sorted(set(ids) - set(payable)),
]
