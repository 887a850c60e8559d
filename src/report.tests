import ./examples { minute, new_item, policy_with }
import ./items { Outcome }

fn after(outcome: Outcome, id: Str, cap: Size) -> Item {
  var item = new_item(id, 1, cap)
  item.begin_attempt(minute(10))
  item.end_attempt(outcome, policy_with([(15, 45)]), minute(10), 0)
  item
}

test "an empty report has its three counts" {
  expect render([]) == "Settled: 0\nStill due: 0\nGiven up: 0\n"
}

test "items are grouped by status, and sorted by id" {
  items = [
    after(:unanswered, "f", 2),
    after(:soft_decline, "e", 2),
    after(:hard_decline, "d", 4),
    after(:soft_decline, "c", 4),
    new_item("b", 1, 4),
    after(:approved, "a", 4),
  ]

  expect render(items) == """
    Settled: 1
      a  2 of 4 attempts
    Still due: 2
      b  1 of 4 attempts  next at 1970-01-01T00:10:00.000Z
      c  2 of 4 attempts  next at 1970-01-01T00:45:00.000Z, after a blackout
    Given up: 3
      d  2 of 4 attempts  hard decline
      e  2 of 2 attempts  reached its cap
      f  2 of 2 attempts  reached its cap, MAY HAVE BEEN CHARGED: no answer for key f:2

    """
}

test "every item is listed once, under its own heading" (generated: List<Item>) {
  items = generated.filter(item => item.status is not :in_flight)
  var expected = List<Text>()
  for (title, listed) in [
    ("Settled", items.filter(item => item.status is :settled)),
    ("Still due", items.filter(item => item.status is :due(_))),
    ("Given up", items.filter(item => item.status is :given_up(_))),
  ] {
    expected.push("{title}: {listed.size}")
    expected.append(listed.map(item => "{item.id}").sorted())
  }

  lines = render(items).lines()
  expect lines.map(line => "{if line.starts_with("  ") { line.trim().cut(' ').0 } else { line }}")
    == expected
  expect lines.count(line => line.contains("MAY HAVE BEEN CHARGED"))
    == items.count(item => item.open_attempt is not none)
}

test "an empty CSV report has its header" {
  expect render([], :csv) == "id,status,attempts,cap,next_at,note,key\n"
}

test "a CSV field is quoted only if it has a comma or a quotation mark" {
  items = ["=1", "a,b", `a"b`, `\.`, "#a"].map(id => after(:unanswered, id, 2))
  expect render(items, :csv).lines()[1..] == [
    `#a,given_up,2,2,,reached its cap,#a:2`,
    `=1,given_up,2,2,,reached its cap,=1:2`,
    `\.,given_up,2,2,,reached its cap,\.:2`,
    `"a""b",given_up,2,2,,reached its cap,"a""b:2"`,
    `"a,b",given_up,2,2,,reached its cap,"a,b:2"`,
  ]
}

test "the CSV report has a row for each item, with its count and its key" (generated: List<Item>) {
  items = generated.filter(item => item.status is not :in_flight).sorted_by(item => item.id[..])
  rows = csv.rows(render(items, :csv), ',')[1..]
  expect rows.size == items.size
  for at, item in items {
    [id, _, attempts, cap, next_at, _, key] = rows[at] else panic("a row has seven fields")
    expect id == item.id and attempts == "{item.attempts}" and cap == "{item.cap}"
    expect next_at.is_empty() == (item.status is not :due(_))
    expect key == if item.open_attempt is some(number) { "{id}:{number}" } else { "" }
  }
}
