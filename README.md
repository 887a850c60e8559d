# payment-retry

Retries a batch of softly declined card charges. Several workers take items as they come due, back off exponentially with jitter, keep out of the processor's blackout windows and stop at each item's cap. Each attempt, postponement and give-up is logged to standard error, and the run ends with a report of the items that are settled, still due and given up.

## Try it

    stet build
    python3 demo/processor.py 8099 20 &     # a stand-in processor, for 20 seconds
    export PROCESSOR_URL=http://127.0.0.1:8099 PROCESSOR_TOKEN=demo
    tmp/main demo/items.csv --blackouts demo/blackouts.csv --state tmp/state --backoff 200ms --for 5s

The report looks like this. Run the last line again to carry on with what's still due.

    Settled: 2
      ch_1001  3 of 4 attempts
      ch_1002  4 of 4 attempts
    Still due: 1
      broke_1005  5 of 12 attempts  next at 2027-01-07T08:02:22.113653Z
    Given up: 3
      broke_1004   3 of 3 attempts  reached its cap
      ch_1003      4 of 4 attempts  reached its cap
      stolen_1006  2 of 4 attempts  hard decline

## Use

| Argument | Meaning |
|-|-|
| `ITEMS` | A CSV file with the columns `id`, `attempts` (made so far) and `cap`. An id names one charge for good. |
| `--blackouts FILE` | A CSV file with the columns `start` and `end`, as in `2027-01-08T02:00:00Z`. At least one is required, so if there are no windows, give just the header. |
| `--state DIR` | Where counts and results are kept. **Use the same folder for every run**, or earlier attempts are forgotten. |
| `--workers N` | How many items to work on at once. The default is 4. |
| `--rate N` | Send the processor at most N calls in any span of one second, across all the workers, however long connecting takes. Slow calls lower the rate, as Limits says. N is a whole number from 1 to 100,000, and without it there's no limit. Every call counts, whatever its answer. Items wait their turn, which `next at` doesn't allow for, and any that aren't reached within `--for` stay due with no attempt counted. **Each run counts only its own calls, and the rate isn't saved**, so give it every time. |
| `--for TIME` | Start no attempt after this long. The default is `8h`. `0s` loads and reports, and makes no calls, so it needs neither `PROCESSOR_URL` nor `PROCESSOR_TOKEN`. |
| `--backoff TIME`, `--max-backoff TIME` | After attempt n, the shortest wait is `--backoff` × 2ⁿ⁻¹, up to `--max-backoff`. Jitter adds up to half as much again. The defaults are `15m` and `24h`. |
| `--key-life TIME` | How long an idempotency key that got no answer may be repeated, from `1ms` to a year. The default is `23h`. **Set it safely below the processor's own limit for keeping keys**, by a minute at the very least, or a card can be charged twice. |
| `--findings FILE` | A CSV file with the columns `id`, `finding`, `key` and `attempts`, as below. It's optional. |
| `--report FORMAT` | `text`, which is the default, or `csv`. That has the columns `id,status,attempts,cap,next_at,note,key`, and a row for each item, sorted by id. `status` is `settled`, `due` or `given_up`, and `key` is the item's unanswered key, if it has one. |

`--blackouts` and `--findings` may each be given any number of times, and the answer is as if their files' rows were in one file. Each file has its own header. A bad row or an unreadable file in any position stops the run, with no call and no finding saved. If any other option is repeated, its last value counts.

Ctrl-C or SIGTERM lets the calls in flight finish, saves their answers and prints the report, however long that takes. It doesn't wait for items that are waiting their turn. A second Ctrl-C ends the run at once, as a kill does. Without a signal, the exit code is 0 for a normal run, even if items are given up or still due; 1 if the last call to the processor got no result; 2 if the run couldn't start; and 3 if the journal or the report couldn't be written, or `--state` was moved.

## Recording what you find out

1. Export the report.

       tmp/main items.csv --blackouts blackouts.csv --state state --for 0s --report csv > report.csv

2. Then ask the processor about each `key`. Add a `finding` column, and save the file as findings.csv. Leave `key` and `attempts` as they were exported. Other columns are ignored, and so are rows with no finding.

       id,status,attempts,cap,next_at,note,key,finding
       ch_1,given_up,3,5,,key too old,ch_1:2,charged
       ch_2,given_up,2,5,,key too old,ch_2:2,not_charged
       ch_3,due,2,5,2027-01-08T10:00:00.000Z,,,closed
       ch_4,settled,2,5,,,,

3. Hand it back, in any run.

       tmp/main items.csv --blackouts blackouts.csv --state state --findings findings.csv

**Findings are believed.** Nothing checks them with the processor, and they can't be taken back. A wrong `not_charged` can charge a card twice, and a wrong `charged` or `closed` leaves it unpaid. Write `not_charged` only once no call with that key can still go through.

| Finding | What happens to the item |
|-|-|
| `charged`: that key charged the card | It's settled as `confirmed by hand`, even if it was given up. If it's already settled, nothing changes. |
| `not_charged`: that key didn't | The key is no longer shown, and is never sent again. A due item keeps its time. One given up as `key too old` is due again after a whole new backoff, and goes by ITEMS' count and cap. Other given-up items stay so. But unless `key` is its unanswered key and `attempts` is its recorded count, this is logged as `out of date` and changes nothing, since a later repeat may have charged the card. |
| `closed`: it was paid another way, or written off | Unless it's settled, it's given up for good as `closed`, even if it's new in ITEMS. An unanswered key is still shown, and can still get a finding. |

An item that's both settled and closed, in either order, is listed as settled with the note `MAY HAVE PAID TWICE`.

Findings apply at the start, to the state as the last run left it, even for items that ITEMS leaves out. Each one that changes something is logged, and saved before any call, so later runs don't need the file. Giving one again changes nothing, so you can keep one growing file. An id may have several rows, in any order, and `charged` and `closed` each win over `not_charged`.

The run exits with 2, naming the id, with no call and no finding saved, if a row has:
- any other finding, or an id that's in neither ITEMS nor the state;
- `not_charged` without a key or a whole-number `attempts`;
- `charged`, for an item that isn't settled, with anything but its unanswered key. That includes a key that an earlier run's `not_charged` has cleared.

## The processor's API

An attempt is `POST $PROCESSOR_URL/retries`, with the body `{"id":"ch_1001"}`, `PROCESSOR_TOKEN` as a bearer token, and an `Idempotency-Key` such as `ch_1001:2`. The processor must act on a key at most once, and give a repeat the same answer, for at least a minute longer than `--key-life`. To use another API, change src/processor.stet.

| Answer | What happens to the item |
|-|-|
| 2xx, `{"result":"approved"}` | It's settled. |
| 2xx, `{"result":"soft_decline"}` | It's scheduled again, or given up if it's at its cap. |
| 2xx, `{"result":"hard_decline"}` | It's given up. |
| 404, `{"result":"unknown_charge"}` | It's given up as `unknown charge`, and the attempt isn't counted. An earlier unanswered key is still shown. |
| 401, 403, any other 404, 429, or no connection | The card wasn't tried, so the attempt isn't counted. It's scheduled again. |
| Anything else, or nothing in 25 s | The attempt counts, and the next one repeats its key. Until that's answered, the report says `MAY HAVE BEEN CHARGED`. Check such an item with the processor before you bill it another way, and record the finding. |

After either of the last two, all workers pause, for at least as long as any `Retry-After` asks, up to a day. One on a 2xx or 3xx answer whose body breaks off is ignored. A `Retry-After` is saved with its answer, so later runs on the same `--state` wait for it too, even after a kill. Such a run logs until when it's waiting, and if that's past `--for`, it reports at once and exits with 0. Items' `next at` times don't move.

An unanswered key's age counts from the start of the first attempt that may have tried the card under it, through any repeats, reruns and crashes. Once that reaches this run's `--key-life`, the key isn't sent again. When the item is loaded or comes up for its attempt, it's given up as `key too old, MAY HAVE BEEN CHARGED`, with no call and no attempt counted, and only a finding can change that. If it's at its cap, the reason stays `reached its cap`. An unanswered key in state from before `--key-life` existed has no known age, so is too old.

## Limits

- **The API is this program's own.** A processor has to speak it as it's given above.
- **A call with no answer counts against the cap, and one that's turned away doesn't.** So a long outage of 5xx answers can use up every attempt of a small batch, and an item that's always turned away is called in every run.
- **Any call without a result pauses all the workers,** for at least 1 s, even if just one item is at fault.
- **A call need only start before a window.** Over a slow connection it can arrive up to 25 s into one. If that matters, widen your windows.
- **Slow connections, answers and saves lower `--rate`.** A call counts from before it's saved until 1.05 s after it ends, since the processor may read it at any time until it answers. So if saving, connecting and answering take T seconds, a run makes at most N calls every 1.05 + T seconds. That's 95% of the rate with instant answers, 84% if T is 0.2, about half if it's 1, and 9% if it's 10. N calls can start together.
- **The processor can still see more than `--rate`** if it reads a call after the run has given up on its answer, if one run follows another within a second, or if two run at once on different `--state` folders.
- **Saves go one at a time, and each attempt needs two.** So the disk limits a run's speed, however many workers it has. If a sync takes 10 ms, that's about 24 calls a second.
- **A log that isn't being read holds new attempts back,** and `--for` keeps counting. Calls in flight still end and are saved. If a signal comes meanwhile, the lines that are waiting are dropped after 5 s.
- **A run that's frozen, as by Ctrl-Z, still times its calls.** One that it hadn't finished sending can count as unanswered.
- **The files are read once, at the start.** To add a window, an item or a finding, stop the run and start another.
- **Stop the run before you move `--state`.** If the folder, or one above it, is moved or replaced, or a link to it is pointed elsewhere, the run starts no further call and exits with 3, with no report. One that's asleep notices within a minute. Calls that are in flight at the move still go through, even for an item that another run closes meanwhile. Their answers are saved only in the run's own folder, or lost if that was deleted, so a copy has them as unanswered. A copy that was made before the move lacks all that was saved since, as a backup does.
- **A journal that has lost records is believed.** If it's deleted, cut short or put back from a backup, attempts can go over the cap, keys can be used again however old they are, and a `Retry-After` or a finding can be forgotten.
- **The CSV report has ids exactly as they are.** A spreadsheet may run one that starts with `=` as a formula, or change one that looks like a number, so import `id` and `key` as text.
- **A run lasts for `--for`,** even if items are still due. A later run carries on with them.
- **Times go by the machine's date.** Setting it back makes a key look younger than it is, and a saved `Retry-After` last longer.

## What's proved, and what's tested

Proved:
- **Picking a time.** An item's next attempt is never set inside a blackout window, or before its shortest wait is over. It's set for the first moment outside the windows once that wait and its jitter have passed. Jitter adds at most half as much again. The waits are those that the options give, and every window that was read, from any of the files, counts.
- **Backing off.** After a call, the wait counts from when the call ended, and has new jitter.
- **Starting an attempt.** A worker starts one only if the item is due, no window is open, no pause is in force and `--for` hasn't run out. It checks the windows and the pause again before it calls, and asks whether `--state` is still in place.
- **The cap.** No attempt takes an item's count over its cap, and an item at its cap is never due. A call that's turned away isn't counted, so the cap doesn't limit those. Only a finding can change an item that's settled or given up.
- **The call.** Each call belongs to an attempt that has already been saved, and an attempt sends at most one request. That repeats the item's unanswered key, or has the attempt's own key if there's none. If no call is made, the item goes back as it was.
- **The answer.** Only an answer with a 2xx status can approve or decline a charge, and only a 404 can mark it as unknown. None of those results starts a pause. A call is left out of the item's count only if Stet's HTTP client says that it wasn't carried out. Reading the result from the answer's body is only tested.
- **A key's age.** Before it repeats an unanswered key, a worker checks that the key is younger than `--key-life`. An item whose key is too old is given up when it's loaded or a worker takes it, with no attempt counted.
- **A `Retry-After`.** When a call gets no result, and Stet's HTTP client hands over an answer with a `Retry-After`, the time that it ends is saved with that answer, and is never brought forward. A later run starts paused until at least the latest one that it reads from the journal, whichever items ITEMS lists. Nothing in a run cuts a pause short.
- **The rate.** Each call is counted once, from before it's sent until after it has ended. No more than `--rate` calls start in any span of one second, or are in flight during any part of it. A worker waits for the rate only while that many calls are about to start, are in flight or ended in the last 1.05 s, and never without `--rate`.
- **Sharing out the items.** An item that one worker holds is never handed to another. Items are handed out earliest first, except that those whose last call got no result may go after the others. None is lost, duplicated or altered while it waits. After an attempt, an item is free again only once the result is saved.
- **Findings.** A finding that's applied to an item does what the table of findings says. None changes a count or a cap, undoes a settlement or reopens a closed item, and only an item given up as `key too old` can become due again. Findings lose no item's record, and change none that they don't name. Every `closed` that was read, from any of the files, is applied and saved, and holds in later runs. That each `charged` and `not_charged` is applied is only tested.
- **A later run.** Each row of ITEMS gives one item, and no count that was read from the journal is lowered. Unless a finding says so, no unanswered key or its age is forgotten, and no finished item comes back. No backoff is cut short, unless the count has gone up. The rule for carrying an item over moves its time past this run's windows, and gives it a whole new backoff if a crash cut its attempt off or ITEMS has a higher count. That every item goes through that rule is only tested.
- **Nobody is charged twice, in a model.** src/history.stet puts one item through any series of lost answers, late calls, slow saves, crashes, reruns and findings. It uses the program's own rules for an item, with a stand-in for the workers, the journal and the processor. There, the card is charged at most once and never tried beyond its cap. A settled item was paid, and a paid one is settled or shows an unanswered key. A closed item's card isn't tried, and a key that `not_charged` has cleared isn't sent again. The model assumes that:
  - nothing but this program charges the card;
  - the processor gives a repeated key the same answer for a minute longer than any run's `--key-life`, and never tries the card for a call that it turns away;
  - a call that takes over a minute to arrive still finds its key remembered;
  - each finding was true when it was written down;
  - the clock isn't set back, and the journal keeps what it said was saved.

Where the proofs stop:
- **They cover the checks before a call, and not when the call leaves or arrives.** That it leaves straight after the windows, the pause and the key's age are checked is only tested. One that leaves just before a window can arrive inside it.
- **They don't say that a due item is ever reached, or that every answer is saved.** If a run is killed or exits with 3, its unsaved answers are lost, even approvals. Those attempts count as unanswered, as does one that was saved and not yet sent.
- They take the clock, the random numbers and Stet's own libraries on trust.

Only tested:
- That those parts add up in the running program: no card is tried more often than its cap allows, no call starts in a window or before its backoff, no item has two workers, no run calls during a recorded `Retry-After`, no closed item is called, the processor reads no more than `--rate` calls in a second, and no card is charged twice. Simulations check these, between them, while tasks are reordered, replies are lost, the disk fills, the program is killed and the power fails.
- That a whole findings file does what its rows say, in any order, that giving it again changes nothing, and that a bad one is refused with nothing saved.
- That a run isn't much slower than `--rate` requires, and that `--for` and Ctrl-C leave items that are waiting their turn as they were.
- That no wait for the disk or the log's reader, however long, stops a run or loses an answer, even after a signal. The longest of these tests are in slow/, and are run by hand.
- That items which keep failing don't stop the others from being reached.
- Parsing the command line, the CSV files and the processor's answers, that a request names the right item, which statuses leave an attempt uncounted, and which 404s are unknown charges.
- That the journal reads back what was written, is recovered after a crash and stays locked, that a move of `--state` is noticed, and that nothing is then saved in a copy.
- How long a pause lasts, signals, the log, the report's notes, and that it lists each item once, in either format.

Checked at run time: each journal line's checksum, and a few things that only a bug could break, which would stop the run. Those are that a finding that was accepted has an item, that ids are distinct, that a worker is given a due item and gives back only one that's held, that room under `--rate` is free when it's reserved, reserved when it's used and in use when a call ends, and that the clock which times the rate doesn't go back.
