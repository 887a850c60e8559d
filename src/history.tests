import ./examples { minute, policy_with }

test "a call that charges the card after its run has died is found by the next run" {
  row = Declined { id: "a", attempts: 1, cap: 3 }
  policy = policy_with([])
  var history = History.new(row, 23h, policy, minute(0), 0)
  history.wait(10m)
  history.attempt(:delayed, dies: true, policy, 0)
  history.wait(10m)
  history.rerun(row, policy, 0)
  history.wait(10m)
  history.postpone(policy)
  history.arrive_late(2, :approved)
  expect history.charges == 1 and history.item.status is :due(_)

  history.wait(10m)
  history.attempt(:answered(:approved), dies: false, policy, 0)
  expect history.charges == 1 and history.tries == 3 and history.item.status is :settled
}

test "a key is repeated just until it's too old, however long the attempt takes to save" {
  (saving, is_repeated) = each((1m - 1us, true), (1m, false))
  policy = policy_with([])
  var history = History.new(Declined { id: "a", attempts: 1, cap: 3 }, 23h, policy, minute(0), 0)
  history.attempt(:answer_lost(:approved), dies: false, policy, 0)
  history.wait(23h - 1m)
  history.attempt(:answered(:approved), dies: false, policy, 0, saving, latency: 1m)
  expect history.charges == 1 and (history.item.status is :settled) == is_repeated
}

test "not_charged frees an item whose key is too old, unless a later repeat may have charged it" {
  is_repeated = each(false, true)
  row = Declined { id: "a", attempts: 1, cap: 9 }
  policy = policy_with([])
  var history = History.new(row, 23h, policy, minute(0), 0)
  history.attempt(:delayed, dies: false, policy, 0)
  history.look_up()
  if is_repeated {
    history.attempt(:answer_lost(:approved), dies: true, policy, 0)
  }

  history.wait(60h)
  history.rerun(row, policy, 0)
  history.give_finding(0, policy, 0)
  history.attempt(:answered(:approved), dies: false, policy, 0)
  expect history.charges == 1 and (history.item.status is :settled) == not is_repeated
}

test "an item that's written off isn't tried, and is settled if its lost call is found charged" {
  policy = policy_with([])
  var history = History.new(Declined { id: "a", attempts: 1, cap: 9 }, 23h, policy, minute(0), 0)
  history.attempt(:answer_lost(:approved), dies: false, policy, 0)
  history.write_off()
  history.give_finding(0, policy, 0)
  history.attempt(:answered(:approved), dies: false, policy, 0)
  history.look_up()
  history.give_finding(1, policy, 0)
  expect history.tries == 2 and history.item.remark == :also_closed
}
