// Reads the CSV files that an operator gives: the failed items, the blackout windows and findings.
import cli
import csv
import io
import ./failure { Failure }
import ./findings { Entry }
import ./items { Declined, Finding, Id }
import ./schedule { Blackouts, Window }

pub type BadTable =
  | missing_column(Text)
  | repeated_id(Id)
  | unknown_finding(Text, Text)
  | incomplete_finding(Text)

pub BadTable is Shown {
  fn text(self) -> LogLine {
    match self {
      :missing_column(name) => "the header row has no column {name}"
      :repeated_id(id) => "the id {id} is in more than one row"
      :unknown_finding(id, word) =>
        "the id {id} has the finding {word}, which isn't charged, not_charged or closed"
      :incomplete_finding(id) =>
        "the id {id} needs a key and a whole number of attempts for not_charged"
    }
  }
}

// Without the test of the header, a file that has one window and no header would read as empty.
fn parse_table<T: csv.Csv + Owned>(text: Str) -> List<T> {
  header = csv.named_reader(text, ',').names
  for name in csv.column_names<T>() {
    if not header.has(name) { fail BadTable.missing_column(name) }
  }

  csv.decode<T>(text, ',')
}

pub fn parse_items(text: Str) -> List<Declined> {
  claim if succeeds { parse_table<Declined>(text) returned result }
  claim if succeeds {
    every later in 0..result.size {
      every earlier in 0..later { result[earlier].id != result[later].id }
    }
  }

  rows = parse_table<Declined>(text)
  var seen = Set<Id>()
  for row in rows {
    if not seen.add(row.id) { fail BadTable.repeated_id(row.id) }
  }

  rows
}

pub fn parse_blackouts(text: Str) -> List<Window> {
  claim if succeeds { parse_table<Window>(text) returned result }

  parse_table<Window>(text)
}

// The cells are text, because a row's finding decides which of the others are read.
data FindingRow { id: Text, finding: Text, key: Text, attempts: Text }
FindingRow is csv.Csv

fn finding_in(row: FindingRow) -> Finding {
  match row.finding {
    "charged" => :charged(row.key)
    "not_charged" => {
      is_whole = not row.attempts.is_empty() and row.attempts.bytes.all(byte => byte.is_digit())
      if row.key.is_empty() or not is_whole { fail BadTable.incomplete_finding(row.id) }
      :not_charged(row.key, row.attempts.parse_digits(10))
    }
    "closed" => :closed
    else => fail BadTable.unknown_finding(row.id, row.finding)
  }
}

pub fn parse_findings(text: Str) -> List<Entry> {
  var entries = List<Entry>()
  for row in parse_table<FindingRow>(text) {
    if not row.finding.is_empty() { entries.push(Entry { id: row.id, finding: finding_in(row) }) }
  }

  entries
}

fn read_table<T: Owned, E: Shown>(file: cli.File, parse: fn(Str) -> T fails E) -> T {
  text = io.read_text(file.path()) catch e { fail Failure.cannot_start("{e}") }
  parse(text) catch e { fail Failure.cannot_start("{file.text()}: {e}") }
}

pub fn read_items(file: cli.File) -> List<Declined> {
  claim if succeeds { parse_items(_) returned result }

  read_table(file, parse_items)
}

pub fn read_blackouts(files: [cli.File]) -> Blackouts {
  // It has the windows of every file, and no others.
  claim if succeeds {
    parse_blackouts.calls.size == files.size and every window: Window {
      result.windows.has(window) == any parse_blackouts(_) returned rows { rows.has(window) }
    }
  }

  var windows = List<Window>()
  for file in files { windows.append(read_table(file, parse_blackouts)) }
  Blackouts.new(windows)
}

pub fn read_findings(files: [cli.File]) -> List<Entry> {
  // It has the findings of every file, and no others.
  claim if succeeds {
    parse_findings.calls.size == files.size and every entry: Entry {
      result.has(entry) == any parse_findings(_) returned rows { rows.has(entry) }
    }
  }

  var entries = List<Entry>()
  for file in files { entries.append(read_table(file, parse_findings)) }
  entries
}
