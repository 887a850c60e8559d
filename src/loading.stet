// Starts a run from where the last one left off: reads the journal, applies the findings, brings
// each item up to date with its row, and saves all that before any call.
import io
import logging
import ./failure { Failure }
import ./findings { Entry }
import ./item_log { log_status }
import ./items { Declined, Id, Item }
import ./journal { JournalFile }
import ./schedule { Jitter, Policy, random_jitter }

pub data Loaded { items: List<Item>, paused_until: Moment }

// Items that are only in the journal stay there, in case a later file lists them again.
pub fn load(rows: [Declined], entries: [Entry], file: JournalFile, policy: Policy) -> Loaded {
  // Each row gives one item, and one that can be attempted keeps to the row's count and cap.
  claim if succeeds {
    result.items.size == rows.size
      and every at, item in result.items { is_item_for(item, rows[at]) }
  }

  // The findings are applied to the journal as it was read.
  claim before findings.apply(given, state, listed, used, now) {
    last JournalFile.read(_) returned recorded
      and (given, state, listed, used) == (entries, recorded, rows, policy)
      and Clock.now() returned now
  }

  // Neither the run nor the new journal forgets anything that the findings left.
  claim if succeeds {
    last findings.apply returned amended and every item in result.items {
      if amended.get(item.id) is some(earlier) { carries_on(item, earlier) }
    }
  }

  claim before JournalFile.rewrite(_, kept) {
    last findings.apply returned amended and keeps_all(kept, amended)
  }

  claim if succeeds { JournalFile.rewrite returned _ }

  // An item that's closed, by these findings or by earlier ones, is saved and loaded as closed.
  claim before JournalFile.rewrite(_, kept) {
    findings.closes_all(entries, kept)
      and last JournalFile.read(_) returned recorded
      and every id, earlier in recorded {
        if earlier.is_closed() { kept.get(id) is some(item) and item.is_closed() }
      }
  }

  claim if succeeds {
    last JournalFile.read(_) returned recorded and every item in result.items {
      if (recorded.get(item.id) is some(earlier) and earlier.is_closed())
          or any entry in entries { entry.id == item.id and entry.finding is :closed } {
        item.is_closed()
      }
    }
  }

  // Every recorded Retry-After counts, even if its item is finished or isn't in the file.
  claim if succeeds {
    last JournalFile.read(_) returned recorded and every _, item in recorded {
      if item.retry_after is some(asked) { asked <= result.paused_until }
    }
  }

  // A backoff that starts here counts from the clock's time, with a draw of jitter for each item.
  claim before Item.new(_, used, now, jitter) { used == policy and is_fresh(now, jitter) }
  claim before Item.resume(_, _, used, now, jitter) { used == policy and is_fresh(now, jitter) }

  // No item is left due with a key that's already too old.
  claim if succeeds {
    any Clock.now() returned now {
      every item in result.items {
        item.status is not :due(_) or not item.is_key_too_old(policy, now)
      }
    }
  }

  recorded = read_journal(file)
  now = Clock.now()
  paused_until = latest_retry_after(recorded)
  var saved = findings.apply(entries, recorded, rows, policy, now) catch e {
    fail Failure.cannot_start("--findings: {e}")
  }

  items = carry_over(rows, edit saved, policy, now)
  file.rewrite(saved) catch e { fail Failure.cannot_write("{e}") }
  if paused_until > now {
    logging.info("waiting for a Retry-After", [("until", "{paused_until}")])
  }

  Loaded { items, paused_until }
}

fn read_journal(file: JournalFile) -> Map<Id, Item> {
  file.read() catch e {
    fail Failure.cannot_start(match e {
      journal.Damaged(damage) => "line {damage.line} of the journal in --state is damaged"
      io.Error(reason) => "{reason}"
    })
  }
}

fn latest_retry_after(items: Map<Id, Item>) -> Moment {
  claim every _, item in items {
    if item.retry_after is some(asked) { asked <= result }
  }

  claim result == Moment.epoch() or any _, item in items { item.retry_after == result }

  var latest = Moment.epoch()
  for _, item in items {
    if item.retry_after is some(asked) { latest = max(latest, asked) }
  }

  latest
}

// Returns each row's item, which is new or goes on from its record, and puts it in `saved` too.
fn carry_over(
  rows: [Declined],
  edit saved: Map<Id, Item>,
  policy: Policy,
  now: Moment,
) -> List<Item> {
  proved require every id, item in saved { item.id == id }
  claim result.size == rows.size and every at, item in result { is_item_for(item, rows[at]) }
  claim keeps_all(saved, old saved)
  claim every item in result {
    if (old saved).get(item.id) is some(earlier) { carries_on(item, earlier) }
  }

  claim every item in result {
    item.status is not :due(_) or not item.is_key_too_old(policy, now)
  }

  var loaded = List<Item>()
  for done, row in rows {
    invariant every id, item in saved { item.id == id }
    invariant keeps_all(saved, old saved)
    invariant loaded.size == done and every at, item in loaded { is_item_for(item, rows[at]) }

    // The run starts from these items and not from `saved`, so they have to forget nothing too.
    invariant every item in loaded {
      if (old saved).get(item.id) is some(earlier) { carries_on(item, earlier) }
    }

    jitter = random_jitter()
    earlier = saved.get(row.id)
    var item = earlier else Item.new(row, policy, now, jitter)
    item.resume(row, policy, now, jitter)
    _ = item.expire(policy, now)
    if earlier?.status != item.status { log_status(item) }
    saved[row.id] = item
    loaded.push(item)
  }

  loaded
}

// The rest are the terms that the claims above use.

spec fn keeps_backoff(item: Item, earlier: Item) -> Bool {
  :due(picked) = earlier.status else return true
  item.status == earlier.status
    or item.status is :given_up(_)
    or (item.status is :due(slot) and slot.at >= slot.wanted() >= picked.wanted())
}

// Whether `item` has forgotten nothing that an earlier run recorded of it.
spec fn carries_on(item: Item, earlier: Item) -> Bool {
  if earlier.status is :settled | :given_up(_) {
    item == earlier
  } else {
    item.id == earlier.id
      and item.attempts >= earlier.attempts
      and item.retry_after == earlier.retry_after
      and (item.open_attempt, item.open_since) == (earlier.open_attempt, earlier.open_since)
      and (item.attempts > earlier.attempts or keeps_backoff(item, earlier))
  }
}

spec fn keeps_all(kept: Map<Id, Item>, recorded: Map<Id, Item>) -> Bool {
  every id, earlier in recorded { kept.get(id) is some(item) and carries_on(item, earlier) }
}

spec fn is_item_for(item: Item, row: Declined) -> Bool {
  item.id == row.id
    and item.status is not :in_flight
    and (item.status is not :due(_) or (item.attempts >= row.attempts and item.cap == row.cap))
}

spec fn is_fresh(now: Moment, jitter: Jitter) -> Bool {
  Clock.now() returned now and last random_jitter() returned jitter
}
