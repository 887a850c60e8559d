// Applies what an operator has found out about items to the state that the last run left.
import logging
import ./item_log { log_item, log_status }
import ./items { Declined, Finding, Id, Item, keeps_ending }
import ./schedule { Policy, random_jitter }

// The id is as the operator wrote it, so it may not be any item's.
pub data Entry { id: Text, finding: Finding }

pub type Refused = unknown_id(Text) | wrong_key(Text)

pub Refused is Shown {
  fn text(self) -> LogLine {
    match self {
      :unknown_id(id) => "the id {id} is in neither ITEMS nor --state"
      :wrong_key(id) => "the id {id} is found charged, but not with its unanswered key"
    }
  }
}

// What no finding may change of an item.
pub spec fn is_amended_from(item: Item, earlier: Item) -> Bool {
  (item.id, item.attempts, item.cap) == (earlier.id, earlier.attempts, earlier.cap)
    and item.retry_after == earlier.retry_after
    and keeps_ending(item, earlier)
}

pub spec fn closes_all(entries: [Entry], state: Map<Id, Item>) -> Bool {
  every entry in entries {
    if entry.finding is :closed { state.get(entry.id) is some(item) and item.is_closed() }
  }
}

// The items that have a finding and no record yet, as loading would make them.
fn new_items(
  entries: [Entry],
  state: Map<Id, Item>,
  rows: [Declined],
  policy: Policy,
  now: Moment,
) -> Map<Id, Item> {
  claim every id, item in result { item.id == id and not item.is_closed() }

  named = Set.of(entries.map(entry => entry.id))
  var items = Map<Id, Item>()
  for row in rows {
    if named.has(row.id) and not state.has(row.id) {
      items[row.id] = Item.new(row, policy, now, random_jitter())
    }
  }

  items
}

fn log(level: logging.Level, message: LogLine, entry: Entry, item: Item) {
  log_item(level, message, item, [("found", "{entry.finding.word()}")])
}

// Returns the state with every finding applied, or fails before it has logged any.
pub fn apply(
  entries: [Entry],
  take state: Map<Id, Item>,
  rows: [Declined],
  policy: Policy,
  now: Moment,
) -> Map<Id, Item> {
  proved require every id, item in state { item.id == id }
  claim if succeeds {
    every id, item in result { item.id == id }
  }

  claim if succeeds { closes_all(entries, result) }

  // No record is lost, and one that has no finding is left as it was.
  claim if succeeds {
    every id, earlier in old state {
      result.get(id) is some(item)
        and is_amended_from(item, earlier)
        and (item == earlier or any entry in entries { entry.id == id })
    }
  }

  // Each finding is checked against the state as it was, whatever the other findings say.
  claim if succeeds {
    every entry in entries {
      if (old state).get(entry.id) is some(earlier) { not earlier.contradicts(entry.finding) }
    }
  }

  claim before Item.apply(_, _, used, time, jitter) {
    (used, time) == (policy, now) and last random_jitter() returned jitter
  }

  unrecorded = new_items(entries, state, rows, policy, now)
  for entry in entries {
    item = state.get(entry.id) else unrecorded.get(entry.id) else fail Refused.unknown_id(entry.id)
    if item.contradicts(entry.finding) { fail Refused.wrong_key(entry.id) }
  }

  // The other findings win over `not_charged`, so they go first.
  ordered = entries.sorted_by(entry => entry.finding is :not_charged(_, _))
  for done, entry in ordered {
    invariant every id, item in state { item.id == id }
    invariant closes_all(ordered[..done], state)

    // However many findings an item has had, it still goes on from its first record.
    invariant every id, first in old state {
      state.get(id) is some(item)
        and is_amended_from(item, first)
        and (item == first or any given in entries { given.id == id })
    }

    earlier = state.get(entry.id) else unrecorded.get(entry.id) else panic("the id was checked")
    if earlier.has_outdated(entry.finding) { log(:warn, "finding is out of date", entry, earlier) }
    var item = earlier
    item.apply(entry.finding, policy, now, random_jitter())
    if item == earlier { continue }
    log(:info, "finding", entry, item)
    if item.status != earlier.status { log_status(item) }
    state[copy item.id] = item
  }

  state
}
