# Reviews

## 2027-01-07, at bf8c255

I ran the built program against a scripted processor on the loopback address. I tried:
- `--rate` from 1 to 1,000 with up to 5,000 workers, and with signals, `--for` and a slow disk;
- odd options, CSV files, window times, HTTP answers and `Retry-After` values;
- findings given twice, out of date and in conflict;
- 30 runs that were killed or interrupted, a second run at once, links, pipes, a deleted journal and a limit on file size;
- 1,000,000 items, 1,000,000 findings, 7,300 windows, and up to 10,000 workers.

Apart from the gaps that are listed last, no card was charged twice, no cap was passed and no second held more calls than `--rate`.

### Bugs

**1. With many workers, a healthy run stops after about a minute, and can lose approvals.**
- **Input:** 40,000 rows such as `ch_1,1,2`, no windows, `--backoff 1ms --workers 1000`, and a processor that approves every call in 0.2 s. The disk has room, and nothing else uses `--state`.
- **Right answer:** all 40,000 are settled, the report is printed and the exit code is 0, as happens in 35 s with 256 workers. SPEC.md says that each result is recorded and that the run ends with a report. README.md sets no limit on `--workers`.
- **What it did:** it logged `waiting for the lock on st/journal: end the run that has it` about 900 times. After 62 s and about 11,000 calls it exited with 3 and no report: `stopped, as the journal can't be written: the write was interrupted`. That happened in 4 runs of 4, one of them with `--rate 1000` and 100,000 rows. After one, an item that the processor had approved was given up as `reached its cap`, with an unanswered key.
- **64 workers are enough on a slower disk.** With 10 ms added to each sync and 20,000 rows, 2 runs of 2 stopped in the same way, and one lost an approval. With 200 workers, 9 were lost. With 32, the run lasted its `--for 100s`. To slow the disk, I ran it under `strace -f --seccomp-bpf -o /dev/null -e trace=fsync,fdatasync -e inject=fsync,fdatasync:delay_exit=10000`.

**2. If the log isn't read for over a minute, the run stops, and gives up items that were paid or never called.**
- **Input:** 2,000 rows such as `ch_1,1,2`, and a processor that approves every call in 10 ms. Load them with `--backoff 1ms --for 0s`. Then run with the default options and `2> >(sleep 80; cat > log)`, which is like leaving `2>&1 | less` on its first page.
- **Right answer:** the run waits for the reader, and settles all 2,000, as it does if the wait is 40 s. The pipe is still open, and the journal can be written.
- **What it did:** in 6 runs of 7, it exited with 3, no report and the same message as above. A later run then gave up one or two items for good, as in `ch_236  2 of 2 attempts  reached its cap, MAY HAVE BEEN CHARGED`. Some had been approved. Others, such as that one, had never been called, so they lost their last retry.
- Suspending a busy run for 70 s (SIGSTOP, then SIGCONT) ended it in the same way, in 3 runs of 4.

**3. Minor: Ctrl-C while the items are loading prints no report.**
- **Input:** 1,000,000 items that are already in `--state`, `--for 0s`, and SIGINT after 2 s.
- **Right answer:** README.md says, with no exception, that Ctrl-C prints the report.
- **What it did:** it printed no report, and ended with `payment-retry: "st/journal": it was stopped`. The next run opened the state as usual.

### For the owner to decide

I saw each of these, and each could hurt a user. These aren't in README.md:
- **A repeated `--blackouts` or `--findings` drops the first file, with no warning.** With `--blackouts settlement.csv --blackouts maintenance.csv`, a card was charged in the first file's window. With two `--findings`, an item that the first one closed was charged. Should it refuse that, or read both?
- **An ITEMS file that's cut off in its last cell can give an item up for good.** `a,1,12` cut to `a,1,1` is given up as `reached its cap`, and stays so once the file is whole again. A mistyped cap does the same. Should an item that this program has never called come back?
- **More workers than the limit on open files allows will lose answers.** Under a hard limit of 1,024, with 1,000 workers and answers that take 2 s, the run exited with 3, and 37 approved items were later given up with unanswered keys. Should it refuse that many workers, or use fewer?

These follow from what README.md says:
- **Correcting a wrong `not_charged` doesn't flag the second charge.** `a:2` was cleared, and `a:3` was approved. A later `charged` for `a:2` logged nothing, and the report just said settled. Should it say `MAY HAVE PAID TWICE`?
- **The processor can see twice the rate.** Two runs in a row at `--rate 50` made 100 calls in one second. A processor that was 2.5 s late in accepting connections read 20 at once at `--rate 10`.
- **A key that's dated in the future counts as young,** as it would be after the date is set back. With its date edited to two days ahead, one was repeated under `--key-life 1ms`. Should it count as too old?
- **The CSV report has an id such as `=1+1` as it is,** and the round trip invites opening it in a spreadsheet.

The owner has already accepted these, and they behave as README.md says:
- After the journal was deleted during a run, that run exited with 0, and the next one called 8 settled items again.
- Three 500s in 3 s used up an item's cap. An item that got only 403s was called 4 times, with a cap of 2.
- Calls that started before a window were read inside it, and a window that was added during a run was ignored.

## 2027-01-07, at 9ce1313

The code is the same as in the review above, so I looked where that one didn't, and didn't retry its bugs. Against a scripted processor on the loopback address, I tried:
- https, with up to 2,000 workers, untrusted certificates, slow and stalled handshakes, and the TLS helper killed or missing;
- answers that are chunked, redirected, stalled, cut off or ended by closing the connection;
- the date jumping during and between runs, by shifting the program's own readings of it;
- signals to the whole process group, `nohup`, a closed terminal, and closed or full outputs;
- failed syncs, renames and locks, a kill while the journal is rewritten, and `--state` moved during a run;
- CR line endings, byte order marks, the year 9999, counts near 2⁵⁶, and the CSV report given back as ITEMS.

### Bugs

**1. If `--state` is replaced by a whole copy during a run, two runs share it, and a closed item is charged.**
- **Input:** the row `a,1,5`, and a processor that soft-declines `a:2` and approves `a:3`. Start a run with `--state st --backoff 3s --for 5s`. After 1 s, do `mv st old; cp -a old st`. Run again with `--for 0s` and the finding `a,closed,,`. Let the first run end, wait 9 s, and run a third time without the finding.
- **Right answer:** the second run is refused, or the first stops, or at least the item stays closed. NOTES.md says that only one run can use a state folder at a time, and that a closed item is never called again. README.md's limit on a journal that has lost records doesn't apply, since the copy had them all.
- **What it did:** the second run reported `a` as `closed`. The first then called `a:2`, and saved the item as due in the new folder. The third called `a:3`, and reported `a  3 of 5 attempts` as settled, with no `MAY HAVE PAID TWICE`. All three exited with 0.
- The same happens if `st` is a link that's pointed at a copy, as in moving to another disk. With both runs making calls, 100 items that were each approved at once got 164 calls, under 100 keys.

**2. Over https, an approval with no `Content-Length` can be thrown away.**
- **Input:** the row `a,1,4`, `--backoff 1ms --for 10s`, and Python's `http.server` behind `ssl`, whose handler does `send_response(200)`, `end_headers()` and writes `{"result":"approved"}`. It then closes the connection without TLS's `close_notify`.
- **Right answer:** settled after one call, as README.md's table says of a 2xx with that body. The JSON is whole. That's what happens with the same handler over http, or over https with `close_notify`.
- **What it did:** it used up the attempts on that key, and exited with 1: `a  4 of 4 attempts  reached its cap, MAY HAVE BEEN CHARGED`. So such a processor charges cards, and none is ever reported as settled.

**3. Minor: a `Retry-After` is ignored if a 2xx or 3xx answer's body breaks off.**
- **Input:** the row `a,1,4`, `--backoff 1ms --for 10s`, and the answer 202 with `Retry-After: 600`, `Content-Length: 50` and 5 bytes of body before the connection closes.
- **Right answer:** one call, and none for 600 s, as happens with a 503 that's cut in the same way, or a whole 202. NOTES.md says that it's heeded "whatever its status", and README.md lists as proved that any `Retry-After` is saved when a call gets no result.
- **What it did:** it called at 0, 1 and 3 s, and gave the item up at its cap. Nothing was saved, so a rerun called at once too. A 302 did the same, and so did a 202 that ended as in bug 2.

### For the owner to decide

I saw each of these, and each could hurt a user. These aren't in README.md:
- **The CSV report is accepted as ITEMS, and its `status` is ignored.** With a new or mistyped `--state`, a settled item was charged again under a new key, and a closed one and a hard decline were called. With the same `--state`, no harm was done. Should it refuse a row that says `settled` or `given_up`?
- **README.md's export command can give items up for good.** It has no `--key-life`, so it goes by `23h`. For someone who runs with `--key-life 72h`, exporting gave up an item with a 30-hour-old key, and the next run with `72h` didn't bring it back. Should `--for 0s` leave keys alone?
- **A second Ctrl-C loses the answers in flight.** The first logs nothing while it waits for them. A second, 0.5 s later, ended the run with no report, and 4 approved items were later given up as `MAY HAVE BEEN CHARGED`. Should it say that it's waiting?
- **A processor that closes a kept-alive connection costs an attempt.** With one that closed after each answer without saying so, 4 of 500 items were given up as `MAY HAVE BEEN CHARGED`, though it never read their calls. Should each call have a new connection?
- **A `Retry-After` that's a date goes by this machine's clock, and not the answer's `Date`.** With the processor 2 minutes behind and asking for 60 s, the next call came after 1 s.

These follow from what README.md or NOTES.md says:
- **Over https, one ordinary run can send twice `--rate`, again and again.** With 120 ms to set up a connection, answers in 40 ms, `--rate 4` and the default workers, the processor read 8 calls within 0.93 s, every 2.1 s, in each of 3 runs. With `--rate 50 --workers 64` it read 100 in the first second, and up to 70 later. README.md allows 50 ms for uneven arrival, which a handshake alone can take. Should a call count from when its request is written? I'd look at this one first.
- **A wrong `PROCESSOR_URL` or account can give up a whole batch.** A processor that answered `unknown_charge` to everything had 500 items given up in 0.2 s, with exit code 0. A run against the right one made no calls, and no finding brings such an item back.
- **One run with the date too far ahead holds up every later run.** With it a year ahead, a `Retry-After: 1` was saved. Once the date was right, a run on other items made no calls and exited with 0, logging that it's waiting until 2028. An item that's loaded then is due in 2028 too. Should a saved wait be cut to the longest that's allowed?
- **With the defaults, `next at` can promise an attempt that won't be made.** After no answer to attempt 8, it was 29 hours on, past the key's 23. With runs 24 hours apart, unanswered attempts 6, 7 and 8 all ended as `key too old`, with no repeat.
- **A processor that gives a repeated key the same answer, as README.md asks, may repeat an error.** One 500 that was replayed used up an item's cap, and one 429 kept an item from being tried. Should the API say that only results are replayed?
