// The commands and files that the scenes in this folder share.
import crc
import server/scenarios { write_file }

pub const command = "items.csv --blackouts blackouts.csv --state state"
pub const with_findings = "{command} --findings findings.csv"

// The items that `with_tool` starts with, and their report once StrictCards has answered them all.
pub const items_file = "id,attempts,cap\nbroke,1,3\npaid,1,4\nspent,2,2\nstolen,1,4\n"
pub const final_report = """
  Settled: 1
    paid  2 of 4 attempts
  Still due: 0
  Given up: 3
    broke   3 of 3 attempts  reached its cap
    spent   2 of 2 attempts  reached its cap
    stolen  2 of 4 attempts  hard decline

  """

pub const two_items = "id,attempts,cap\nch_1,1,4\nch_2,2,4\n"

// Their CSV report under `without_processor`.
pub const two_items_held_back = """
  id,status,attempts,cap,next_at,note,key
  ch_1,due,1,4,2072-01-01T00:00:00.000Z,after a blackout,
  ch_2,due,2,4,2072-01-01T00:00:00.000Z,after a blackout,

  """

// Writes items that each have one attempt left.
pub fn write_last_attempts(prefix: Str, count: Size) {
  write_file(
    "items.csv",
    "id,attempts,cap\n" + List.filled_by(count, n => "{prefix}{n},1,2\n").join(""),
  )
}

pub fn write_findings(rows: [Str]) {
  write_file("findings.csv", "id,finding,key,attempts\n" + rows.join("\n"))
}

pub const long_ago = "2027-01-01T10:00:00Z"

pub type SavedStatus = due(at: Text) | in_flight | settled | given_up(reason: Text)

// An item as an earlier run left it. It has an unanswered key if it has an `open_attempt`, and that
// key is too old if there's no `open_since`. This doesn't use the program's own code, so that a
// change to the journal's format is noticed.
pub fn journal_line(
  id: Str,
  attempts: Size,
  cap: Size,
  status: SavedStatus,
  open_attempt: Size? = none,
  open_since: Str? = none,
) -> Text {
  status_json = match status {
    :due(at) => "\{\"due\":\{\"at\":\"{at}\"}}"
    :in_flight => `"in_flight"`
    :settled => `"settled"`
    :given_up(reason) => "\{\"given_up\":\"{reason}\"}"
  }

  var record = "\{\"id\":\"{id}\",\"attempts\":{attempts},\"cap\":{cap},\"status\":{status_json}"
  if open_attempt is some(number) { record.add(",\"open_attempt\":{number}") }
  if open_since is some(since) { record.add(",\"open_since\":\"{since}\"") }
  record.add(",\"is_suspect\":{open_attempt is not none and status is not :in_flight}}")
  "{Int(crc.crc32(0, record)).hex(8)} {record}"
}

pub fn write_journal(lines: [Text]) { write_file("state/journal", lines.join("\n") + "\n") }

pub type FewItems = Int where 1 <= it <= 5
pub type Hours = Int where 0 <= it <= 40
