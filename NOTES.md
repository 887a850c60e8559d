# Notes

## Open questions about the spec
None.

## Rules that must always hold
1. No attempt is scheduled for, or started in, a blackout window from any of the files given.
2. No retry is scheduled earlier than its backoff allows, or started before its time.
3. No item is attempted more times than its cap, even across crashes and reruns. One that reaches its cap without settling is given up, and is never scheduled again.
4. Two workers never hold the same item at the same time.
5. Nobody is charged twice by a processor that keeps its keys a minute longer than `--key-life`, however far apart the runs are, and however late or often true findings are given.
6. Every item that was loaded is in the report once, as settled, still due or given up.
7. No call starts while a recorded `Retry-After` is in force, in any run.
8. Only a finding can change a finished item. No finding lowers a count, undoes a settlement, or brings back an item that's closed or reached its cap. So a closed item is never called again, whatever the files say.
9. Every finding in every file given counts, and giving one again changes nothing.
10. No span of one second holds the starts of more than `--rate` of a run's calls, and the processor reads no more of its answered calls in one, however many workers there are and however long connecting takes.
11. Waiting, however long, never makes a run with a writable journal stop or lose an answer that it has read.
12. Once `--state` is moved or replaced, a run starts no further call, and saves nothing in the folder that took its place.

## Other rules
- A window includes its start and not its end. Windows may overlap, and come in any order.
- An item that comes due outside a window, but isn't reached until one has opened, moves to that window's end.
- If a window opens or a pause starts while an attempt is being saved, its call isn't made. The attempt isn't counted, and the item waits for that to end. The end of `--for`, or a signal, doesn't stop such a call.
- If an unanswered key grows too old while an attempt is being saved, its call isn't made either. The attempt isn't counted, and the item is given up when it next comes up or is loaded.
- An item stays due until its key is too old, even if its next attempt is later than that.
- A backoff counts from when the call ended.
- An item's first backoff counts from when it's first loaded. One with no attempts yet waits as if it had one.
- An item that's loaded at or over its cap is given up with no attempt.
- A run ends early if nothing more is due within `--for`, or if `--rate` leaves no room for another call in that time.
- A worker waits its turn under `--rate` before it takes an item. So an item that's waiting has no attempt saved, even if the run is killed, and windows, pauses and its key's age are checked when its turn comes.
- If an attempt's call isn't made, its room under `--rate` is free again at once.
- Setting the date doesn't affect `--rate`.
- On a later run, an item's count is the higher of the file's and the journal's, and its cap is the file's. A higher cap doesn't bring back an item that was given up.
- New backoff options don't move a time that was already picked. But if the file's count is higher than the journal's, a new backoff counts from when it's loaded.
- Each run goes by its own windows. If one has been shortened or removed, the items that it held back come forward, though never to before their backoff has passed.
- An item that's left out of the file isn't attempted or reported, but its record is kept, and findings apply to it.
- An attempt that a crash cut off counts as one that got no answer.
- After a call that gets no result, all workers pause: for 1 s, doubling to 5 minutes while that goes on, or for the answer's `Retry-After` (up to a day) if that's longer. One on a 2xx or 3xx answer whose body breaks off is ignored. The doubling starts again in each run.
- A recorded `Retry-After` holds a later run back even if the item that got it is finished, or is left out of the file.
- Items are taken in the order that they came due. But while calls are getting no result, an item whose own last call got none goes after the others that are due, so that bad items don't hold up good ones for hours.
- Only one run can use a state folder at a time. A second is refused, unless it has a copy.
- A run that can't look `--state` up stops as if it had been moved. One that finds it moved as it ends also exits with 3, even with `--for 0s`. An attempt that was being saved at the move isn't made, and isn't counted in the run's own folder.
- A bad row, a repeated id or a damaged journal stops the run before any call. Only a journal's last line is dropped, if a crash tore it.
- An id is ASCII with no spaces, and its case matters. Columns that aren't used are ignored.
- A findings file needs all four columns, even if it only closes items. A `finding` and a `key` have to match exactly, and `attempts` is digits alone, so `Closed`, `2.0` and `-1` are refused.
- Every finding is checked against the state as the last run left it. So a `charged` with the wrong key is refused even if another row would settle that item.
- An item that's closed keeps the count and cap that were recorded, or the file's if it's new.
- The backoff of an item that `not_charged` brings back counts from that run's start, even if the file leaves the item out.
- If `not_charged` clears the key of an attempt that a crash cut off, the attempt still counts, and the item is loaded like any other that was cut off.
- A `not_charged` that has been applied is logged as `out of date` each time that it's given again.
- A `not_charged` that's out of date isn't remembered. So one whose `attempts` was mistyped too high applies if it's given again once the item has that count.
- `--backoff` and `--max-backoff` are from 1 ms to a year.
