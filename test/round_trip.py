#!/usr/bin/env -S python3 -B
"""Exports a large report with the built program, fills in its findings, and hands it back twice.
ITEMS sets the batch's size."""
import csv
import io
import json
import os
import zlib
from pathlib import Path

from harness import run, write_inputs

SIZE = int(os.environ.get("ITEMS", 100_000))

# Each finding, with the status, the note and whether there's a key once it has been given.
RESULTS = [
    ("", ("given_up", "key too old", True)),
    ("charged", ("settled", "confirmed by hand", False)),
    ("not_charged", ("due", "", False)),
    ("closed", ("given_up", "closed", True)),
]


def export(options=""):
    report, _ = run(f"--for 0s --report csv {options}")
    return list(csv.DictReader(io.StringIO(report)))


def write_findings(rows):
    with open("findings.csv", "w", newline="") as file:
        writer = csv.DictWriter(file, rows[0])
        writer.writeheader()
        writer.writerows(rows)


# An older run was killed during each item's second attempt.
ids = sorted(f'ch,"{n}' for n in range(SIZE))
records = [
    json.dumps({"id": id, "attempts": 2, "cap": 5, "status": "in_flight", "open_attempt": 2})
    for id in ids
]
Path("state").mkdir()
Path("state/journal").write_text("".join(f"{zlib.crc32(r.encode()):08x} {r}\n" for r in records))
write_inputs(ids, cap=5)

write_findings([{**row, "finding": RESULTS[n % 4][0]} for n, row in enumerate(export())])
report = export("--findings findings.csv")
assert [row["id"] for row in report] == ids
for n, row in enumerate(report):
    assert (row["status"], row["note"], row["key"] != "") == RESULTS[n % 4][1], row
    assert row["attempts"] == "2", row

journal = Path("state/journal").read_bytes()
assert export("--findings findings.csv") == report and export() == report
assert Path("state/journal").read_bytes() == journal
