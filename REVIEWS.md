# Reviews

## 2027-01-07, at bf8c255

I ran the built program against a scripted processor on the loopback address. I tried:
- `--rate` from 1 to 1,000 with up to 5,000 workers, and with signals, `--for` and a slow disk;
- odd options, CSV files, window times, HTTP answers and `Retry-After` values;
- findings given twice, out of date and in conflict;
- 30 runs that were killed or interrupted, a second run at once, links, pipes, a deleted journal and a limit on file size;
- 1,000,000 items, 1,000,000 findings, 7,300 windows, and up to 10,000 workers.

Apart from the gaps that are listed last, no card was charged twice, no cap was passed and no second held more calls than `--rate`.

### Bugs

**1. With many workers, a healthy run stops after about a minute, and can lose approvals.**
- **Input:** 40,000 rows such as `ch_1,1,2`, no windows, `--backoff 1ms --workers 1000`, and a processor that approves every call in 0.2 s. The disk has room, and nothing else uses `--state`.
- **Right answer:** all 40,000 are settled, the report is printed and the exit code is 0, as happens in 35 s with 256 workers. SPEC.md says that each result is recorded and that the run ends with a report. README.md sets no limit on `--workers`.
- **What it did:** it logged `waiting for the lock on st/journal: end the run that has it` about 900 times. After 62 s and about 11,000 calls it exited with 3 and no report: `stopped, as the journal can't be written: the write was interrupted`. That happened in 4 runs of 4, one of them with `--rate 1000` and 100,000 rows. After one, an item that the processor had approved was given up as `reached its cap`, with an unanswered key.
- **64 workers are enough on a slower disk.** With 10 ms added to each sync and 20,000 rows, 2 runs of 2 stopped in the same way, and one lost an approval. With 200 workers, 9 were lost. With 32, the run lasted its `--for 100s`. To slow the disk, I ran it under `strace -f --seccomp-bpf -o /dev/null -e trace=fsync,fdatasync -e inject=fsync,fdatasync:delay_exit=10000`.

**2. If the log isn't read for over a minute, the run stops, and gives up items that were paid or never called.**
- **Input:** 2,000 rows such as `ch_1,1,2`, and a processor that approves every call in 10 ms. Load them with `--backoff 1ms --for 0s`. Then run with the default options and `2> >(sleep 80; cat > log)`, which is like leaving `2>&1 | less` on its first page.
- **Right answer:** the run waits for the reader, and settles all 2,000, as it does if the wait is 40 s. The pipe is still open, and the journal can be written.
- **What it did:** in 6 runs of 7, it exited with 3, no report and the same message as above. A later run then gave up one or two items for good, as in `ch_236  2 of 2 attempts  reached its cap, MAY HAVE BEEN CHARGED`. Some had been approved. Others, such as that one, had never been called, so they lost their last retry.
- Suspending a busy run for 70 s (SIGSTOP, then SIGCONT) ended it in the same way, in 3 runs of 4.

**3. Minor: Ctrl-C while the items are loading prints no report.**
- **Input:** 1,000,000 items that are already in `--state`, `--for 0s`, and SIGINT after 2 s.
- **Right answer:** README.md says, with no exception, that Ctrl-C prints the report.
- **What it did:** it printed no report, and ended with `payment-retry: "st/journal": it was stopped`. The next run opened the state as usual.

### For the owner to decide

I saw each of these, and each could hurt a user. These aren't in README.md:
- **A repeated `--blackouts` or `--findings` drops the first file, with no warning.** With `--blackouts settlement.csv --blackouts maintenance.csv`, a card was charged in the first file's window. With two `--findings`, an item that the first one closed was charged. Should it refuse that, or read both?
- **An ITEMS file that's cut off in its last cell can give an item up for good.** `a,1,12` cut to `a,1,1` is given up as `reached its cap`, and stays so once the file is whole again. A mistyped cap does the same. Should an item that this program has never called come back?
- **More workers than the limit on open files allows will lose answers.** Under a hard limit of 1,024, with 1,000 workers and answers that take 2 s, the run exited with 3, and 37 approved items were later given up with unanswered keys. Should it refuse that many workers, or use fewer?

These follow from what README.md says:
- **Correcting a wrong `not_charged` doesn't flag the second charge.** `a:2` was cleared, and `a:3` was approved. A later `charged` for `a:2` logged nothing, and the report just said settled. Should it say `MAY HAVE PAID TWICE`?
- **The processor can see twice the rate.** Two runs in a row at `--rate 50` made 100 calls in one second. A processor that was 2.5 s late in accepting connections read 20 at once at `--rate 10`.
- **A key that's dated in the future counts as young,** as it would be after the date is set back. With its date edited to two days ahead, one was repeated under `--key-life 1ms`. Should it count as too old?
- **The CSV report has an id such as `=1+1` as it is,** and the round trip invites opening it in a spreadsheet.

The owner has already accepted these, and they behave as README.md says:
- After the journal was deleted during a run, that run exited with 0, and the next one called 8 settled items again.
- Three 500s in 3 s used up an item's cap. An item that got only 403s was called 4 times, with a cap of 2.
- Calls that started before a window were read inside it, and a window that was added during a run was ignored.
