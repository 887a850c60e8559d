// The journal keeps attempt counts from one run to the next. Each line is a checksum and an item
// as JSON, and an item's last line is the one that counts.
import crc
import io
import json
import semaphore { Semaphore }
import tasks
import ./items { Id, Item }
import ./workers { Journal }

pub data Damaged { line: Int }

fn checksum(record: [u8]) -> Text { Int(crc.crc32(0, record)).hex(8) }

fn line_for(item: Item) -> Text {
  record = json.encode(item)
  "{checksum(record)} {record}\n"
}

fn parse_line(line: [u8]) -> Item? {
  (sum, some(record)) = line.cut(' ') else return none
  if sum != checksum(record).bytes { return none }
  json.decode_saved<Item>(record) catch _ { none }
}

// A crash can leave the last line unfinished, or with zeros in it. Nothing was done on the strength
// of such a line, so it's dropped. Skipping any other could forget an attempt.
fn parse(contents: [u8]) -> Map<Id, Item> {
  claim if succeeds {
    every id, item in result { item.id == id }
  }

  var latest = Map<Id, Item>(), rest = contents, number = 1
  while not rest.is_empty() {
    (line, after) = rest.cut('\n')
    rest = after else []
    item = parse_line(line) else {
      is_torn = after is none or (rest.is_empty() and line.has(0))
      if is_torn { break }
      fail Damaged { line: number }
    }

    latest[copy item.id] = item
    number += 1
  }

  latest
}

pub data JournalFile { path: Path }

pub fn JournalFile.read(self) -> Map<Id, Item> {
  claim if succeeds {
    every id, item in result { item.id == id }
  }

  // A journal that can't be read isn't taken to be empty, which would forget every attempt.
  claim if succeeds {
    every io.read(_, _) failed problem { problem.reason is :missing }
  }

  parse(io.read(@path) catch io.Error { reason: :missing, .. } { [] })
}

// Replaces the journal with one line for each item. Do this before recording anything, so that no
// line follows a torn one.
pub fn JournalFile.rewrite(self, items: Map<Id, Item>) {
  claim before io.save_with(durable: is_durable) { is_durable }

  io.save_with(@path, add => for _, item in items { add(line_for(item)) })
}

// Saves wait here in order. Otherwise they'd race for the file's lock, and some would keep losing.
pub shared port SaveTurns = Semaphore

pub JournalFile is Journal {
  fn record(self, item: Item) -> Journal.record {
    // `append_lines` returns once the line would survive a power cut.
    claim if result is :saved {
      any io.append_lines(_, lines, _, _) returned _ { lines == line_for(item).bytes }
    }

    semaphore.with_permit(SaveTurns, () => io.append_lines(@path, line_for(item))) catch e {
      return match e {
        io.Error(reason) => :failed("{reason}")
        tasks.CancelReason(_) => :canceled
      }
    }

    :saved
  }
}
