import ./examples { minute }

test "columns are found by name, and others are ignored" {
  expect parse_items("cap,note,id,attempts\r\n4,\"low, funds\",ch_1,1\r\n")
    == [Declined { id: "ch_1", attempts: 1, cap: 4 }]
}

test "an item with a bad id or count is refused, by its line" {
  row = each(",1,4", "a b,1,4", "é,1,4", "a,-1,4", "a,1,", "a,1.5,4", "a,1,99999999999999999999")
  expect parse_items("id,attempts,cap\nok,1,4\n{row}\n") fails csv.RecordError { line: 3, .. }
}

test "an id can't be loaded twice" {
  expect parse_items("id,attempts,cap\na,1,4\nb,1,4\na,2,4\n") fails :repeated_id("a")
}

test "windows are read with their offsets" {
  expect parse_blackouts("start,end\n1970-01-01T01:10:00+01:00,1970-01-01T00:30:00Z\n")
    == [Window { start: minute(10), end: minute(30) }]
  expect parse_blackouts("start,end\n").is_empty()
}

test "a window that's empty, backward or has no offset is refused" {
  end = each("2027-01-07T02:00:00Z", "2027-01-07T01:00:00Z", "2027-01-07T03:00:00", "")
  expect parse_blackouts("start,end\n2027-01-07T02:00:00Z,{end}\n") fails csv.RecordError {
    line: 2,
    ..,
  }
}

test "a file with no header isn't taken to have no windows" {
  text = each("", "2027-01-07T02:00:00Z,2027-01-07T03:00:00Z\n")
  expect parse_blackouts(text) fails :missing_column("start")
}

test "a row with no finding is ignored, and so are a closed row's key and count" {
  expect parse_findings("note,attempts,key,finding,id\n,x,,,not an id\n,,,,\n,x,y,closed,a\n")
    == [Entry { id: "a", finding: :closed }]
}

test "any other finding is refused, by its id" {
  word = each("paid", "Closed", "closed ", " ")
  expect parse_findings("id,finding,key,attempts\na,{word},,\n") fails :unknown_finding("a", _)
}

test "a findings file needs all four columns" {
  expect parse_findings("id,finding,key\na,closed,\n") fails :missing_column("attempts")
}

test "not_charged needs a key and a whole number of attempts" {
  cells = each(",2", "a:2,", "a:2,two", "a:2,2.5", "a:2,2.0", "a:2,-1", "a:2, 2")
  expect parse_findings(
    "id,finding,key,attempts\na,not_charged,{cells}\n"
  ) fails :incomplete_finding("a")
}

test "a count that's too large for any item is still a whole number" {
  expect parse_findings("id,finding,key,attempts\na,not_charged,a:2,99999999999999999999\n")
    == [Entry { id: "a", finding: :not_charged("a:2", none) }]
}
