# Notes

## Open questions about the spec
None.

## Rules that must always hold
1. No attempt is scheduled for, or started in, a blackout window from any of the files given.
2. No retry is scheduled earlier than its backoff allows, or started before its time.
3. No item is attempted more times than its cap, even across crashes and reruns. One that reaches its cap without settling is given up, and is never scheduled again.
4. Two workers never hold the same item at the same time.
5. Nobody is charged twice by a processor that keeps its keys a minute longer than `--key-life`, however far apart the runs are, and however late or often true findings are given.
6. Every item that was loaded is in the report once, as settled, still due or given up.
7. No call starts while a recorded `Retry-After` is in force, in any run.
8. Only a finding can change a finished item. No finding lowers a count, undoes a settlement, or brings back an item that's closed or reached its cap. So a closed item is never called again, whatever the files say.
9. Every finding in every file given counts, and giving one again changes nothing.
10. No span of one second holds the starts of more than `--rate` of a run's calls, and the processor reads no more of its answered calls in one, however many workers there are and however long connecting takes.
11. Waiting, however long, never makes a run with a writable journal stop or lose an answer that it has read.
12. Once `--state` is moved or replaced, a run starts no further call, and saves nothing in the folder that took its place.

## Other rules

### Options and files
- `--backoff`, `--max-backoff` and `--key-life` are from 1 ms to a year, and `--backoff` can't be longer than `--max-backoff`.
- Each `--blackouts` or `--findings` file has its own header, and the answer is as if their rows were in one file. If any other option is repeated, its last value counts.
- An unreadable file, a repeated id or a damaged journal stops the run before any call. Only a journal's last line is dropped, if a crash tore it.
- An id is ASCII with no spaces, and its case matters. Columns that aren't used are ignored.
- The CSV report has the columns `id,status,attempts,cap,next_at,note,key`, and is sorted by id. `status` is `settled`, `due` or `given_up`, and `key` is any unanswered key.

### Scheduling
- A window includes its start and not its end. Windows may overlap, and come in any order.
- An item that comes due outside a window, but isn't reached until one has opened, moves to that window's end.
- An item's first backoff counts from when it's first loaded. One with no attempts yet waits as if it had one.
- Items are taken in the order that they came due. But while calls are getting no result, an item whose own last call got none goes after the others that are due.
- If a window opens, a pause starts, a key grows too old or `--state` is moved while an attempt is being saved, its call isn't made and it isn't counted. The end of `--for`, or a signal, doesn't stop such a call.
- A run ends early if no more calls can start within `--for`, because of the items' times, a pause or `--rate`.

### Pauses and the rate
- A pause lasts 1 s, and doubles up to 5 minutes while calls get no result. The doubling starts again in each run.
- A recorded `Retry-After` holds a later run back even if the item that got it is finished, or is left out of ITEMS. That run logs until when it's waiting, and exits with 0 if that's past `--for`.
- Every call counts against `--rate`, whatever its answer, from before its attempt is saved. If the call isn't made, its room is free again at once. Setting the date doesn't affect `--rate`.
- A worker waits its turn under `--rate` before it takes an item. So an item that's waiting has no attempt counted, however the run ends, and Ctrl-C doesn't wait for it.

### Unanswered keys
- An attempt that a crash cut off counts as one that got no answer, and starts a new backoff.
- A key's age counts through repeats, reruns and crashes, and goes by this run's `--key-life`. A key in state from before `--key-life` existed is too old.
- An item whose key is too old is given up when it's next loaded or comes up, with no attempt counted. If it's at its cap, the reason stays `reached its cap`.
- An item that's given up as `unknown charge` or `closed` still shows its unanswered key, and can still get a finding about it.

### Later runs
- An item's count is the higher of ITEMS' and the journal's, and its cap is ITEMS'. One that's then at or over its cap is given up with no attempt.
- New backoff options don't move a time that was already picked. But if ITEMS has the higher count, a new backoff counts from when it's loaded.
- Each run goes by its own windows. If one has been shortened or removed, the items that it held back come forward, though never to before their backoff has passed.
- An item that ITEMS leaves out isn't attempted or reported, but its record is kept, and findings apply to it.

### Findings
- A findings file needs the columns `id`, `finding`, `key` and `attempts`, even if it only closes items. A `finding` and a `key` have to match exactly, and `attempts` is digits alone, so `Closed`, `2.0` and `-1` are refused.
- A row is refused, naming its id, if that id is in neither ITEMS nor the state, if it's `not_charged` with no key or count, or if it's `charged` for an unsettled item with anything but its unanswered key. That includes a key that an earlier run's `not_charged` has cleared.
- Every finding is checked against the state as the last run left it, so one row can't excuse another. An id may have several rows, in any order, and `charged` and `closed` each win over `not_charged`.
- A finding that changes something is logged.
- An item that's closed keeps the count and cap that were recorded, or those in ITEMS if it's new.
- After `not_charged`, a due item keeps its time, and an attempt that a crash cut off still counts. An item that it brings back goes by ITEMS' count and cap, and its backoff counts from that run's start. No other given-up item comes back.
- A `not_charged` is logged as `out of date` if it's given again after it has applied. One that's out of date isn't remembered, so a count that was mistyped too high applies if it's given again once the item has that count.

### The state folder and the log
- Only one run can use a state folder at a time. A second is refused, unless it has a copy.
- `--state` counts as moved if it or a folder above it is moved or replaced, a link to it is pointed elsewhere, or it can't be looked up. The run then prints no report, even if it only finds that as it ends. One that's asleep notices within a minute. Answers to its calls in flight are saved in its own folder, or lost if that was deleted.
- While the log isn't being read, calls in flight still end and are saved. If a signal comes meanwhile, the lines that are waiting are dropped after 5 s.
