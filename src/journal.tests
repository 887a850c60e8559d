import file_details
import system { FakeDisk }
import ./examples { minute, new_item }

fn in_flight(id: Str) -> Item {
  var item = new_item(id, 1, 4)
  item.begin_attempt(minute(10))
  item
}

fn three_lines() -> Text {
  [new_item("a", 1, 4), new_item("b", 2, 2), in_flight("a")].map(item => line_for(item)).join("")
}

test "an item's last record is the one that's read back"
    with Fs, Disk, FileInfo, FileControl = FakeDisk.new() {
  file = JournalFile.open("state")
  expect file.read().is_empty()
  file.rewrite(Map.of_pairs([("a", new_item("a", 1, 4)), ("b", new_item("b", 2, 2))]))
  with SaveTurns = Semaphore.new(1), Journal = file {
    expect Journal.record(in_flight("a")) == :saved
  }

  expect file.read().values() == [in_flight("a"), new_item("b", 2, 2)]
}

test "a journal that's a link to another file in its folder is read"
    with Fs, Disk, FileInfo, FileControl = FakeDisk.new() {
  Fs.files["state/january"] = copy three_lines().bytes
  file_details.make_symlink("january", "state/journal")
  expect JournalFile.open("state").read().size == 2
}

test "a last line that was cut anywhere is dropped" {
  text = three_lines()
  missing = each(2..line_for(in_flight("a")).size)
  expect parse(text[..text.size - missing]).get("a") == new_item("a", 1, 4)
}

test "a last line with zeros in it is dropped" {
  var bytes = copy three_lines().bytes
  bytes[bytes.size - 20] = 0
  expect parse(bytes).get("a") == new_item("a", 1, 4)
}

test "any other changed byte is refused" {
  var bytes = copy three_lines().bytes
  at = each(0..bytes.size - 1)
  bytes[at] ^= 1
  expect parse(bytes) fails Damaged { .. }
}

test "a record of an item that's due at its cap is refused" {
  record = json.encode(new_item("a", 1, 4)).replace(`"cap":4`, `"cap":1`)
  expect parse("{checksum(record)} {record}\n") fails Damaged { line: 1 }
}

test "any item reads back as it was written" (item: Item) {
  expect parse(line_for(item)).values() == [item]
}

test "a time past the year 9999, and an id with quotes, read back" {
  item = new_item(`a"\`, (1 << 56) - 1, 1 << 56, Moment.from_seconds(253_402_300_800) + 1us)
  expect parse(line_for(item)).values() == [item]
}

test "a bad line that isn't the last is refused, even if it has zeros in it" {
  var bytes = copy three_lines().bytes
  bytes[20] = 0
  expect parse(bytes) fails Damaged { line: 1 }
}
