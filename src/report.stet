// The report that a run ends with.
import unicode
import ./items { Item, Status }

table Section | title: Str {
  settled     | "Settled"
  still_due   | "Still due"
  given_up    | "Given up"
}

fn section_of(status: Status) -> Section {
  match status {
    :settled => :settled
    :due(_) => :still_due
    :given_up(_) => :given_up
    :in_flight => panic("the workers have finished their attempts")
  }
}

fn details(item: Item) -> Text {
  var notes = List<Text>()
  match item.status {
    :due(slot) => {
      notes.push("next at {slot.at}")
      if slot.postponed_from is not none { notes.push("after a blackout") }
    }
    :given_up(:reached_cap) => notes.push("reached its cap")
    :given_up(:hard_decline) => notes.push("hard decline")
    :given_up(:key_too_old) => notes.push("key too old")
    :given_up(:unknown_charge) => notes.push("unknown charge")
    :settled | :in_flight => {}
  }

  if item.open_attempt is not none {
    notes.push("MAY HAVE BEEN CHARGED: no answer for key {item.idempotency_key()}")
  }

  notes.join(", ")
}

fn row_for(item: Item) -> List<Text> {
  ["  {item.id}", "{item.attempts} of {item.cap} attempts", details(item)]
}

pub fn render(items: [Item]) -> Text {
  by_id = items.sorted_by(item => item.id[..])
  var text = ""
  for section in Section.all {
    rows = by_id.filter(item => section_of(item.status) == section).map(item => row_for(item))
    text.add("{section.title}: {rows.size}\n")
    text.add(unicode.format_table(rows, []))
  }

  text
}
