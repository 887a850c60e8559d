import ./examples { minute, policy_with }
import ./items { Outcome }

// How the last run left an item that has made its second attempt, with the key "ID:2".
type Past = ended(Outcome) | cut_off | too_old | at_cap

fn left_by(past: Past, id: Str) -> Item {
  policy = policy_with([])
  var item = examples.new_item(id, 1, if past is :at_cap { 2 } else { 4 })
  item.begin_attempt(minute(10))
  match past {
    :ended(outcome) => item.end_attempt(outcome, policy, minute(11), 0)
    :too_old | :at_cap => item.end_attempt(:unanswered, policy, minute(11), 0)
    :cut_off => {}
  }

  if past is :too_old { _ = item.expire(policy, minute(9000)) }
  item
}

type Row = charged | charged_earlier | not_charged | not_charged_earlier | closed

table finding_for(row: Row) -> Finding {
  :charged             => :charged("a:2")
  :charged_earlier     => :charged("a:1")
  :not_charged         => :not_charged("a:2", 2)
  :not_charged_earlier => :not_charged("a:2", 1)
  :closed              => :closed
}

fn state_after(rows: [Row], state: Map<Id, Item>) -> Map<Id, Item> {
  entries = rows.map(row => Entry { id: "a", finding: finding_for(row) })
  apply(entries, state, [], policy_with([]), minute(9000))
}

// What's expected goes only by which rows there are, so their order and repeats can't matter.
test "any three rows for an item do what the rules say, and nothing when they're given again" {
  ended = Outcome.all.map(outcome => Past.ended(outcome))
  pasts = ended + [:cut_off, :too_old, :at_cap]
  past = pasts[each(0..pasts.size)]
  rows = [each(Row.all), each(Row.all), each(Row.all)]
  (before, other) = (left_by(past, "a"), left_by(past, "b"))
  state: Map<Id, Item> = Map.of_pairs([("a", before), ("b", other)])
  was_settled = before.status is :settled
  had_key = before.open_attempt is not none
  if not was_settled and (rows.has(:charged_earlier) or (rows.has(:charged) and not had_key)) {
    expect state_after(rows, state) fails :wrong_key("a")
    return
  }

  amended = state_after(rows, state)
  item = amended.get("a") else panic("no item is dropped")
  expect amended.get("b") == other and state_after(rows, amended) == amended
  expect (item.attempts, item.cap) == (before.attempts, before.cap)
  expect (item.open_attempt is not none)
    == (had_key and not rows.has(:charged) and not rows.has(:not_charged))

  if was_settled or rows.has(:charged) {
    expect item.status is :settled
    expect item.remark
      == if rows.has(:closed) {
        :also_closed
      } else if was_settled {
        none
      } else {
        :confirmed_by_hand
      }
  } else if rows.has(:closed) {
    expect item.status == :given_up(:closed)
  } else if rows.has(:not_charged) and past is :too_old {
    expect item.due_at() is some(at) and minute(9020) <= at < minute(9030)
  } else {
    expect item.status == before.status
  }
}
