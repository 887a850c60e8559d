import ./examples { minute, new_item, policy_with }

test "items are handed out earliest first, and finished ones never" {
  var board =
    Board.new([new_item("c", 3, 9), new_item("x", 2, 2), new_item("a", 1, 9), new_item("b", 2, 9)])
  expect board.next_due() == minute(10)
  for id in ["a", "b", "c"] { expect board.hold_due(minute(40))?.id == id }
  expect board.next_due() is none
  expect board.unheld().map(item => item.id) == ["x"]
}

test "an item isn't handed out before its time" {
  var board = Board.new([new_item("a", 1, 9)])
  expect board.hold_due(minute(10) - 1us) is none and board.held.is_empty()
  expect board.hold_due(minute(10))?.id == "a"
}

test "a held item waits again once it's released" {
  var board = Board.new([new_item("a", 1, 9)])
  var item = board.hold_due(minute(10)) else panic("it's due")
  item.begin_attempt(minute(0))
  item.end_attempt(:soft_decline, policy_with([]), minute(10), 0)
  expect board.next_due() is none and board.held.has("a")
  board.release(item)
  expect board.next_due() == minute(30) and board.held.is_empty()
}

test "a suspect is overtaken only on request, and only by an item that's due" {
  (now, suspects_last, id) = each((40, false, "suspect"), (40, true, "b"), (39, true, "suspect"))
  var suspect = new_item("suspect", 1, 9)
  suspect.begin_attempt(minute(0))
  suspect.end_attempt(each(:not_tried, :unanswered), policy_with([]), minute(0), 0)
  var board = Board.new([suspect, new_item("b", 3, 9)])
  expect board.next_due() == suspect.due_at()
  expect board.hold_due(minute(now), suspects_last)?.id == id
}
