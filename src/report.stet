// The report that a run ends with.
import csv
import unicode
import ./items { Item, Status }

pub type Format = text | csv

table Section | title: Str  | status: Str {
  settled     | "Settled"   | "settled"
  still_due   | "Still due" | "due"
  given_up    | "Given up"  | "given_up"
}

fn section_of(status: Status) -> Section {
  match status {
    :settled => :settled
    :due(_) => :still_due
    :given_up(_) => :given_up
    :in_flight => panic("the workers have finished their attempts")
  }
}

fn note_for(item: Item) -> Str? {
  match item.status {
    :due(slot) => if slot.postponed_from is none { none } else { "after a blackout" }
    :given_up(:reached_cap) => "reached its cap"
    :given_up(:hard_decline) => "hard decline"
    :given_up(:key_too_old) => "key too old"
    :given_up(:unknown_charge) => "unknown charge"
    :given_up(:closed) => "closed"
    :settled => match try item.remark {
      :confirmed_by_hand => "confirmed by hand"
      :also_closed => "MAY HAVE PAID TWICE"
    }
    :in_flight => none
  }
}

fn details(item: Item) -> Text {
  var notes = List<Text>()
  if item.due_at() is some(at) { notes.push("next at {at}") }
  if note_for(item) is some(note) { notes.push(note) }
  if item.unanswered_key() is some(key) {
    notes.push("MAY HAVE BEEN CHARGED: no answer for key {key}")
  }

  notes.join(", ")
}

fn row_for(item: Item) -> List<Text> {
  ["  {item.id}", "{item.attempts} of {item.cap} attempts", details(item)]
}

fn as_text(by_id: [Item]) -> Text {
  var text = ""
  for section in Section.all {
    rows = by_id.filter(item => section_of(item.status) == section).map(item => row_for(item))
    text.add("{section.title}: {rows.size}\n")
    text.add(unicode.format_table(rows, []))
  }

  text
}

// Ids and keys are written unaltered, since they come back in a findings file.
fn as_csv(by_id: [Item]) -> Text {
  var writer = csv.Writer.for_programs(',', line_ending: :lf)
  writer.write_row(["id", "status", "attempts", "cap", "next_at", "note", "key"])
  for item in by_id {
    writer.write_row([
      item.id,
      section_of(item.status).status,
      "{item.attempts}",
      "{item.cap}",
      item.due_at().map(at => "{at}") else "",
      note_for(item) else "",
      item.unanswered_key() else "",
    ])
  }

  writer.take_text()
}

pub fn render(items: [Item], format: Format = :text) -> Text {
  by_id = items.sorted_by(item => item.id[..])
  match format {
    :text => as_text(by_id)
    :csv => as_csv(by_id)
  }
}
