// The journal keeps attempt counts from one run to the next. Each line is a checksum and an item
// as JSON, and an item's last line is the one that counts.
import crc
import io
import json
import semaphore { Semaphore }
import tasks
import ./items { Id, Item }

// A save has no time limit, since one that ran out would throw an answer away.
pub port Journal {
  record(item: Item) keeps within forever -> saved | failed(Text)

  // Once this is false, another run may be working the same items from a copy.
  is_in_place() readonly -> Bool
}

pub data Damaged { line: Int }

fn checksum(record: [u8]) -> Text { Int(crc.crc32(0, record)).hex(8) }

fn line_for(item: Item) -> Text {
  record = json.encode(item)
  "{checksum(record)} {record}\n"
}

fn parse_line(line: [u8]) -> Item? {
  (sum, some(record)) = line.cut(' ') else return none
  if sum != checksum(record).bytes { return none }
  json.decode_saved<Item>(record) catch _ { none }
}

// A crash can leave the last line unfinished, or with zeros in it. Nothing was done on the strength
// of such a line, so it's dropped. Skipping any other could forget an attempt.
fn parse(contents: [u8]) -> Map<Id, Item> {
  claim if succeeds {
    every id, item in result { item.id == id }
  }

  var latest = Map<Id, Item>(), rest = contents, number = 1
  while not rest.is_empty() {
    (line, after) = rest.cut('\n')
    rest = after else []
    item = parse_line(line) else {
      is_torn = after is none or (rest.is_empty() and line.has(0))
      if is_torn { break }
      fail Damaged { line: number }
    }

    latest[copy item.id] = item
    number += 1
  }

  latest
}

// It's read and written through the folder that it has locked, even if --state comes to lead to
// another one, which some other run may be using. The two paths are only for noticing that.
pub type JournalFile {
  folder: io.Folder,
  lock: io.Lock,  // It's held until this is dropped.

  // The journal's name in the folder, which differs if "journal" is a link.
  file_name: Text,

  // --state as it was typed, which each check looks up again.
  given_path: Path,

  // Where that led when it was opened. A relative path alone wouldn't show a move of the working
  // folder, since it would follow it.
  real_path: Text,
}

// Keeps a second run out, whose workers could take the same items as this one's. Fails with `busy`
// if another run has the folder.
pub fn JournalFile.open(path: Path) -> JournalFile {
  claim if succeeds { io.Folder.lock(shared: false) returned _ }

  folder = io.Folder.open_or_create(path)
  lock = folder.lock(wait: 0s)
  real_path = io.real_path(path)

  // The journal may be a link to another file in the folder, and a Folder follows no links.
  target = io.real_path("{path}/journal") catch io.Error { reason: :missing, .. } { "" }
  file_name = target.strip_prefix("{real_path}/") else "journal"
  JournalFile { folder, lock, file_name, given_path: path, real_path }
}

pub fn JournalFile.read(self) -> Map<Id, Item> {
  claim if succeeds {
    every id, item in result { item.id == id }
  }

  // A journal that can't be read isn't taken to be empty, which would forget every attempt.
  claim if succeeds {
    every io.Folder.read(_, _, _) failed problem { problem.reason is :missing }
  }

  parse(@folder.read(@file_name) catch io.Error { reason: :missing, .. } { [] })
}

// Replaces the journal with one line for each item. Do this before recording anything, so that no
// line follows a torn one.
pub fn JournalFile.rewrite(self, items: Map<Id, Item>) {
  claim before io.Folder.save_with(durable: is_durable) { is_durable }

  @folder.save_with(@file_name, add => for _, item in items { add(line_for(item)) })
}

// Saves wait here in order. Otherwise they'd race for the file's lock, and some would keep losing.
pub shared port SaveTurns = Semaphore

pub JournalFile is Journal {
  fn record(self, item: Item) -> Journal.record {
    // `append_lines` returns once the line would survive a power cut.
    claim if result is :saved {
      any io.Folder.append_lines(_, _, lines, _) returned _ { lines == line_for(item).bytes }
    }

    semaphore.with_permit(
      SaveTurns,
      () => @folder.append_lines(@file_name, line_for(item)),
    ) catch e {
      return match e {
        io.Error(reason) => :failed("{reason}")
        tasks.CancelReason(_) => :canceled
      }
    }

    :saved
  }

  // Whether the folder is still where it was opened, as far as can be told.
  pub fn is_in_place(self) -> Bool {
    {
      io.stat(@given_path) is some(found)
        and @folder.stat() is some(own)
        and found.is_same_file(own)
        and io.real_path(@given_path) == @real_path
    } catch _ {
      false
    }
  }
}
