# payment-retry

This command retries card charges that a nightly batch left softly declined, without hammering the card processor or breaking its rules. You give it the failed charges, which it calls *items*, each with a *cap* on its attempts. You also give it the processor's *blackout windows*, when no call may start. Several workers retry the items, and wait longer after each decline. The run ends with a report of the items that are settled, still due and given up.

## Try it

You need Stet and Python 3. The second line starts a stand-in processor, which stops after two minutes.

    stet build
    python3 demo/processor.py 8099 120 & sleep 1
    export PROCESSOR_URL=http://127.0.0.1:8099 PROCESSOR_TOKEN=demo
    tmp/main demo/items.csv --blackouts demo/blackouts.csv --state tmp/state --backoff 200ms --for 5s

The run logs each attempt, postponement and give-up to standard error, and prints this within five seconds:

    Settled: 2
      ch_1001  3 of 4 attempts
      ch_1002  4 of 4 attempts
    Still due: 1
      broke_1005  5 of 12 attempts  next at 2027-01-07T08:02:22.113653Z
    Given up: 3
      broke_1004   3 of 3 attempts  reached its cap
      ch_1003      4 of 4 attempts  reached its cap
      stolen_1006  2 of 4 attempts  hard decline

The time and the order of the log's lines will differ, and on a busy machine `broke_1005` may get fewer attempts. Run the last command again to carry on with what's still due, or delete tmp/state to start afresh.

## Running a real batch

Set `PROCESSOR_URL` and `PROCESSOR_TOKEN` for a processor that speaks [the API below](#the-processors-api), and give the first three of these arguments.

| Argument | Meaning |
|-|-|
| `ITEMS` | A CSV file with the columns `id`, `attempts` (made so far) and `cap`. An id names one charge for good. |
| `--blackouts FILE` | A CSV file with the columns `start` and `end`, as in `2027-01-08T02:00:00Z`. If there are no windows, give just the header. You can give several files. |
| `--state DIR` | The folder for the *journal*, which keeps counts and answers between runs. **Use the same folder every time**, or earlier attempts are forgotten. |
| `--for TIME` | Start no attempt after this long. The default is `8h`. With `0s`, the run just loads and reports, and needs no processor. |
| `--backoff TIME`, `--max-backoff TIME` | After attempt n, wait `--backoff` × 2ⁿ⁻¹, up to `--max-backoff`, and then a random *jitter* of up to half as long again. The defaults are `15m` and `24h`. |
| `--workers N` | Work on this many items at once. The default is 4. |
| `--rate N` | Send at most N calls in any one second, from 1 to 100,000. Without it there's no limit, so give it in every run. |
| `--report FORMAT` | Print the report as `text`, which is the default, or as `csv`. |
| `--key-life TIME`, `--findings FILE` | The next section explains these. |

Ctrl-C or SIGTERM lets the calls in flight finish, saves their answers and prints the report, however long that takes. A second Ctrl-C ends the run at once, and loses those answers. Without a signal, the exit code is:
- 0 for a normal run, even if items are given up or still due;
- 1 if the last call got no result;
- 2 if the run couldn't start, as when a file has a bad row;
- 3 if the journal or the report couldn't be written, or `--state` was moved.

## When a call gets no answer

Each call has an idempotency *key*, such as `ch_1001:2`, and the processor acts on a key only once. If a call times out or gets a server error, the card may have been charged, and its key is *unanswered*. The item's next attempt then repeats that key. Until it gets an answer, the report says `MAY HAVE BEEN CHARGED`, so check with the processor before you bill that item another way.

Processors forget keys in time. So once an unanswered key is as old as `--key-life`, counting from its first attempt, the item is given up as `key too old`. The default is `23h`. **Set it at least a minute below the processor's own limit, or a card can be charged twice.**

A *finding* tells the program what you've found out about an item.

| Finding | What happens to the item |
|-|-|
| `charged`: its unanswered key charged the card | It's settled as `confirmed by hand`, even if it was given up. If it's already settled, nothing changes. |
| `not_charged`: that key didn't | The key is never sent again. An item that was given up as `key too old` is due again after a new backoff. But if the row's `key` or `attempts` is no longer the item's, the finding is logged as `out of date` and ignored. |
| `closed`: it was paid another way, or written off | It's given up for good as `closed`. An item that's both settled and closed is listed as settled, with `MAY HAVE PAID TWICE`. |

**Findings are believed, and can't be taken back.** A wrong `not_charged` can charge a card twice with no warning, and a wrong `charged` or `closed` leaves it unpaid. Write `not_charged` only once no call with that key can still go through.

These steps go on from the demo:

1. Export the report. **If your runs have a `--key-life`, give it here too**, or the export can give items up.

       tmp/main demo/items.csv --blackouts demo/blackouts.csv --state tmp/state --for 0s --report csv > tmp/report.csv

2. Ask the processor about any key in the `key` column. Add a `finding` column, and leave `id`, `key` and `attempts` as they are. Other columns are ignored, and so are rows with no finding. The demo has no unanswered key, so demo/findings.csv just closes `broke_1005`.

3. Hand the file back, in any run. The report now lists `broke_1005` as given up and `closed`.

       tmp/main demo/items.csv --blackouts demo/blackouts.csv --state tmp/state --for 0s --findings demo/findings.csv

Findings are saved before any call, so later runs don't need the file. You can give several files, or keep one that grows. One bad row stops the run, with no finding saved.

## The processor's API

An attempt is `POST $PROCESSOR_URL/retries`, with the body `{"id":"ch_1001"}`, `PROCESSOR_TOKEN` as a bearer token, and the key in `Idempotency-Key`. The processor has to give a repeated key the same answer. This API is the program's own, so to use another, change src/processor.stet.

| Answer | What happens to the item |
|-|-|
| 2xx, `{"result":"approved"}` | It's settled. |
| 2xx, `{"result":"soft_decline"}` | It's scheduled again, or given up if it's at its cap. |
| 2xx, `{"result":"hard_decline"}` | It's given up. |
| 404, `{"result":"unknown_charge"}` | It's given up, and the attempt isn't counted. |
| 401, 403, any other 404, 429, or no connection | The call was *turned away*. The attempt isn't counted, and the item is scheduled again. |
| Anything else, or nothing in 25 s | The attempt counts, and its key is unanswered. |

The first four are *results*. After a call with no result, all the workers pause for at least a second, and for as long as its `Retry-After` asks, up to a day. Later runs wait for that `Retry-After` too. But one on a 2xx or 3xx answer whose body breaks off is ignored.

## Limits

**Your files and state**
- A cap that's typed too low, or `unknown_charge` from the wrong account, gives an item up for good.
- A `status` column in ITEMS is ignored. So giving the CSV report as ITEMS with a new `--state` charges settled items again.
- A journal that's deleted, cut short or restored from a backup is believed. Attempts can then go over the cap, old keys can be sent again, and a finding or a `Retry-After` can be forgotten.
- Stop the run before you move `--state`. Otherwise its calls in flight still go through, and a copy of the folder has them as unanswered.
- The files are read once, at the start, and Ctrl-C while the items are loading can leave you with no report.
- A spreadsheet may run an id that starts with `=`, or change one that looks like a number. Import `id` and `key` as text.

**The processor**
- A long outage of 5xx answers can use up a cap, and so can a processor that replays an error for a repeated key. An item that's always turned away is called in every run.
- A processor that closes a kept-alive connection unannounced can cost an attempt.
- Over https, an answer with neither `Content-Length` nor a clean TLS close counts as no answer.
- A call that starts just before a window can arrive up to 25 s into it. If that matters, widen your windows.

**Time**
- Times go by this machine's clock, and so does a `Retry-After` that's a date. A run with the date too far ahead holds up later runs, and setting the date back makes a key look younger.
- `next at` is the earliest time for an attempt. It doesn't allow for a pause, for `--rate`, or for a key that will be too old by then.
- Freezing a run, as by Ctrl-Z, can leave a call that it was sending unanswered.

**Speed**
- More workers than the limit on open files can stop a run and lose answers.
- A call counts against `--rate` until 1.05 s after it ends. So calls that take a second give about half the rate.
- The processor can see more than `--rate` if two runs overlap or follow within a second, or if it reads a call after the run has given up on it.
- Saves go one at a time, and each attempt needs two. If a disk sync takes 10 ms, that allows about 24 calls a second.
- A log that isn't being read holds new attempts back, while `--for` keeps counting.

## What's proved, and what's only tested

`stet prove` proves these for every input. It takes the clock, the random numbers and Stet's own libraries on trust.
- **Picking a time.** An item's next attempt is set for the first moment outside every window that was read, once its backoff and jitter have passed. After a call, the backoff counts from when the call ended.
- **Starting an attempt.** A worker starts one only if the item is due, no window is open, no pause is in force and `--for` hasn't run out. Before it calls, it checks the windows, the pause, an unanswered key's age and `--state` again.
- **The cap.** No attempt takes an item's count over its cap, and an item at its cap is never due. Only a finding can change an item that's settled or given up.
- **Sharing out the items.** An item that one worker holds is never handed to another, and none is lost, duplicated or altered while it waits. After an attempt, an item is free again only once that's saved.
- **The call.** An attempt is saved before its call, and sends at most one request. That has the item's unanswered key, or else its own. If no call is made, the item goes back as it was.
- **The answer.** Only a 2xx can approve or decline a charge, and only a 404 can mark it as unknown. A call goes uncounted only if Stet's HTTP client says that it wasn't carried out.
- **A `Retry-After`.** If a call gets no result, and the HTTP client hands over an answer with a `Retry-After`, its end is saved with the item. A later run starts paused until at least the latest one in the journal. Nothing cuts a pause short.
- **The rate.** No more than `--rate` calls are in flight during any part of one second. A worker waits for the rate only while that many calls are about to start, are in flight or ended in the last 1.05 s.
- **Findings.** A finding that's applied changes its item as the table says. None changes a count or a cap, undoes a settlement or reopens a closed item. Every `closed` that was read is saved, and holds in later runs.
- **A later run.** Each row of ITEMS gives one item, and no count in the journal is lowered. Unless a finding says so, no unanswered key or its age is forgotten, and no finished item comes back. No backoff is cut short unless the count has gone up, and no item is loaded as due with a key that's too old.
- **Nobody is charged twice, in a model.** src/history.stet puts the program's own rules for an item through any series of lost answers, late calls, crashes, reruns and findings. There, the card is charged at most once and never tried beyond its cap. A settled item was paid, and a paid one is settled or shows an unanswered key. A closed item's card isn't tried, and a key that `not_charged` has cleared isn't sent again. The model assumes that:
  - nothing else charges the card, and each finding was true when it was written;
  - the processor keeps a key for a minute longer than any run's `--key-life`, still has it for a call that takes over a minute to arrive, and never tries the card for a call that it turns away;
  - the clock isn't set back, and the journal keeps what it said was saved.

The proofs don't say when a call leaves or arrives, that a due item is ever reached, or that every answer is saved. A run that's killed or exits with 3 loses its unsaved answers, and those attempts count as unanswered.

These are only tested:
- The proved parts add up in the running program, so that the rules in NOTES.md hold. Between them, the tests check those while tasks are reordered, replies are lost, the disk fills, the program is killed and the power fails.
- The command line, the CSV files and the processor's answers are read correctly, including which statuses leave an attempt uncounted. A request names the right item.
- Each `charged` and `not_charged` is applied, in any order, and a bad file is refused.
- A later run moves each item past its own windows, and starts a new backoff after a crash.
- The journal reads back what was written, survives a crash and stays locked, and a move of `--state` is noticed.
- Items that keep failing don't hold up the others, and a run isn't much slower than `--rate` requires.
- Pauses, signals, the log and the report behave as this page says.

Each journal line's checksum is checked as it's read. The program also checks a few things that only a bug could break, such as that a worker gives back only an item that's held, and stops if one fails.

## Working on it

Start with `run` in src/main.stet. An item's rules are in src/items.stet, and the workers are in src/workers.stet and src/attempts.stet. NOTES.md has the rules that must always hold, and the finer ones that this page leaves out.

`stet test --scripts` runs each module's tests, the whole program's in src/scenes/, and the scripts in test/. The scripts in slow/ take minutes, so they're run by hand.
