// Applies what an operator has found out about items to the state that the last run left.
import logging
import ./items { Declined, Finding, Id, Item }
import ./schedule { Policy }
import ./workers

// The id is as the operator wrote it, so it may not be any item's.
pub data Entry { id: Text, finding: Finding }

pub type Refused = unknown_id(Text) | wrong_key(Text)

pub Refused is Shown {
  fn text(self) -> LogLine {
    match self {
      :unknown_id(id) => "the id {id} is in neither ITEMS nor --state"
      :wrong_key(id) => "the id {id} is found charged, but not with its unanswered key"
    }
  }
}

// The items that have a finding and no record yet, as loading would make them.
fn new_items(
  entries: [Entry],
  state: Map<Id, Item>,
  rows: [Declined],
  policy: Policy,
  now: Moment,
) -> Map<Id, Item> {
  named = Set.of(entries.map(entry => entry.id))
  var items = Map<Id, Item>()
  for row in rows {
    if named.has(row.id) and not state.has(row.id) {
      items[row.id] = Item.new(row, policy, now, workers.random_jitter())
    }
  }

  items
}

fn log(level: logging.Level, message: LogLine, entry: Entry, item: Item) {
  workers.log_item(level, message, item, [("found", "{entry.finding.word()}")])
}

// Returns the state with every finding applied, or fails before it has logged any.
pub fn apply(
  entries: [Entry],
  take state: Map<Id, Item>,
  rows: [Declined],
  policy: Policy,
  now: Moment,
) -> Map<Id, Item> {
  unrecorded = new_items(entries, state, rows, policy, now)
  for entry in entries {
    item = state.get(entry.id) else unrecorded.get(entry.id) else fail Refused.unknown_id(entry.id)
    if item.contradicts(entry.finding) { fail Refused.wrong_key(entry.id) }
  }

  // The other findings win over `not_charged`, so they go first.
  for entry in entries.sorted_by(entry => entry.finding is :not_charged(_, _)) {
    earlier = state.get(entry.id) else unrecorded.get(entry.id) else panic("the id was checked")
    if earlier.has_outdated(entry.finding) { log(:warn, "finding is out of date", entry, earlier) }
    var item = earlier
    item.apply(entry.finding, policy, now, workers.random_jitter())
    if item == earlier { continue }
    log(:info, "finding", entry, item)
    if item.status != earlier.status { workers.log_status(item) }
    state[copy item.id] = item
  }

  state
}
