# payment-retry

Retries a batch of softly declined card charges. Several workers take items as they come due, back off exponentially with jitter, keep out of the processor's blackout windows and stop at each item's cap. Each attempt, postponement and give-up is logged to standard error, and the run ends with a report of the items that are settled, still due and given up.

## Try it

    stet build
    python3 demo/processor.py 8099 20 &     # a stand-in processor, for 20 seconds
    export PROCESSOR_URL=http://127.0.0.1:8099 PROCESSOR_TOKEN=demo
    tmp/main demo/items.csv --blackouts demo/blackouts.csv --state tmp/state --backoff 200ms --for 5s

The report looks like this. Run the last line again to carry on with what's still due.

    Settled: 2
      ch_1001  3 of 4 attempts
      ch_1002  4 of 4 attempts
    Still due: 1
      broke_1005  5 of 12 attempts  next at 2027-01-07T08:02:22.113653Z
    Given up: 3
      broke_1004   3 of 3 attempts  reached its cap
      ch_1003      4 of 4 attempts  reached its cap
      stolen_1006  2 of 4 attempts  hard decline

## Use

| Argument | Meaning |
|-|-|
| `ITEMS` | A CSV file with the columns `id`, `attempts` (made so far) and `cap`. An id names one charge for good. |
| `--blackouts FILE` | A CSV file with the columns `start` and `end`, as in `2027-01-08T02:00:00Z`. If there are no windows, give just the header. |
| `--state DIR` | Where counts and results are kept. **Use the same folder for every run**, or earlier attempts are forgotten. |
| `--workers N` | How many items to work on at once. The default is 4. |
| `--for TIME` | Start no attempt after this long. The default is `8h`. `0s` loads and reports, and makes no calls. |
| `--backoff TIME`, `--max-backoff TIME` | After attempt n, the shortest wait is `--backoff` × 2ⁿ⁻¹, up to `--max-backoff`. Jitter adds up to half as much again. The defaults are `15m` and `24h`. |

Ctrl-C or SIGTERM lets the calls in flight finish, and prints the report. Otherwise the exit code is 0 for a normal run, even if items are given up or still due; 1 if the last call to the processor got no result; 2 if the run couldn't start; and 3 if the journal or the report couldn't be written.

## The processor's API

An attempt is `POST $PROCESSOR_URL/retries`, with the body `{"id":"ch_1001"}`, `PROCESSOR_TOKEN` as a bearer token, and an `Idempotency-Key` such as `ch_1001:2`. The processor must act on a key at most once, and give a repeat the same answer. To use another API, change src/processor.stet.

| Answer | What happens to the item |
|-|-|
| 2xx, `{"result":"approved"}` | It's settled. |
| 2xx, `{"result":"soft_decline"}` | It's scheduled again, or given up if it's at its cap. |
| 2xx, `{"result":"hard_decline"}` | It's given up. |
| 401, 403, 404, 429, or no connection | The card wasn't tried, so the attempt isn't counted. It's scheduled again. |
| Anything else, or nothing in 25 s | The attempt counts, and the next one repeats its key. Until that's answered, the report says `MAY HAVE BEEN CHARGED`. Check such an item with the processor before you bill it another way. |

## What's proved, and what's tested

Proved:
- The function that picks the next attempt time never returns one inside a blackout window, or earlier than the backoff's lower bound. Only a blackout makes it later than one and a half times that bound.
- Just before it calls the processor, a worker has read the clock and found it outside every window.
- No attempt takes an item's count over its cap, and an item at its cap is never due. An item that's settled or given up never changes again.
- An attempt makes at most one call, and only after the journal has said that the attempt is saved.
- The board that workers take items from never hands out an item that's held, and never loses or duplicates one.
- An item remembers which attempt got no answer, until the processor answers a later one. That the key it sends is that attempt's is only tested.

Only tested:
- That those parts add up: the processor never sees more calls than an item's cap allows, no item has two workers, and no card is charged twice. Simulations check these while tasks are reordered, replies are lost, the disk fills, the program is killed and the power fails. The last also depends on the processor honoring keys.
- Reading the CSV files and the processor's answers, the journal's file and its lock, taking the earliest item first, the pauses, signals, the log and the report.

Checked at run time: each journal line's checksum, and that a worker begins an attempt only on a due item and releases only one that's held.
