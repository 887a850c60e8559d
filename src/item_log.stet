// The log lines that are about one item.
import logging
import ./items { Item }

pub fn log_item(
  level: logging.Level,
  message: LogLine,
  item: Item,
  fields: [(LogLine, LogLine)] = [],
) {
  logging.log(level, message, [("item", "{item.id}")] + fields, [
    ("attempts", item.attempts),
    ("cap", item.cap),
  ])
}

pub fn log_status(item: Item) {
  match item.status {
    :due(slot) => if slot.postponed_from is some(wanted) {
      log_item(:info, "postponed", item, [("from", "{wanted}"), ("to", "{slot.at}")])
    } else {
      log_item(:info, "scheduled", item, [("at", "{slot.at}")])
    }
    :given_up(reason) => log_item(:warn, "given up", item, [("reason", "{reason.name}")])
    :in_flight | :settled => {}  // The attempt's own line says so.
  }
}
