# Notes

## Open questions about the spec
- **How is the processor called?** The spec names no API. This program uses a small HTTP one of its own, and relies on the processor honoring idempotency keys.
- **Does a call that got no answer count against the cap?** Here it does, since the processor may have counted it. So an item can be given up without our knowing whether its last attempt charged the card, and the report says so.
- **When is "the end", if items are still due?** Here a run lasts for a time that the operator chooses, and a later run carries on.

## Rules that must always hold
1. No attempt is scheduled for, or started in, a blackout window.
2. No retry is scheduled earlier than its backoff allows.
3. No item is attempted more times than its cap, even across crashes and reruns.
4. Two workers never hold the same item at the same time.
5. An item that hits its cap without settling is marked given up, and is never scheduled again.
6. Nobody is charged twice.
7. Every item that was loaded is in the report once, as settled, still due or given up.
