#!/usr/bin/env python3
"""Exports a large report with the built program, fills in its findings, and hands it back twice.
ITEMS sets the batch's size."""
import csv
import io
import json
import os
import subprocess
import zlib
from pathlib import Path

SIZE = int(os.environ.get("ITEMS", 100_000))

# Each finding, with the status, the note and whether there's a key once it has been given.
RESULTS = [
    ("", ("given_up", "key too old", True)),
    ("charged", ("settled", "confirmed by hand", False)),
    ("not_charged", ("due", "", False)),
    ("closed", ("given_up", "closed", True)),
]


def run(*options):
    command = "items.csv --blackouts blackouts.csv --state state --for 0s --report csv".split()
    ended = subprocess.run([os.environ["PROGRAM"], *command, *options], capture_output=True, text=True)
    assert ended.returncode == 0, ended.stderr[-2000:]
    return list(csv.DictReader(io.StringIO(ended.stdout)))


def write_table(name, rows):
    with open(name, "w", newline="") as file:
        writer = csv.DictWriter(file, rows[0])
        writer.writeheader()
        writer.writerows(rows)


# An older run was killed during each item's second attempt.
ids = sorted(f'ch,"{n}' for n in range(SIZE))
records = [
    json.dumps({"id": id, "attempts": 2, "cap": 5, "status": "in_flight", "open_attempt": 2})
    for id in ids
]
Path("state").mkdir()
Path("state/journal").write_text("".join(f"{zlib.crc32(r.encode()):08x} {r}\n" for r in records))
Path("blackouts.csv").write_text("start,end\n")
write_table("items.csv", [{"id": id, "attempts": 1, "cap": 5} for id in ids])

write_table("findings.csv", [{**row, "finding": RESULTS[n % 4][0]} for n, row in enumerate(run())])
report = run("--findings", "findings.csv")
assert [row["id"] for row in report] == ids
for n, row in enumerate(report):
    assert (row["status"], row["note"], row["key"] != "") == RESULTS[n % 4][1], row
    assert row["attempts"] == "2", row

journal = Path("state/journal").read_bytes()
assert run("--findings", "findings.csv") == report and run() == report
assert Path("state/journal").read_bytes() == journal
