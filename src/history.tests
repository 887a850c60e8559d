import ./examples { minute, policy_with }

test "a call that charges the card after its run has died is found by the next run" {
  row = Declined { id: "a", attempts: 1, cap: 3 }
  policy = policy_with([])
  var history = History.new(row, policy, minute(0), 0)
  history.attempt(:delayed, dies: true, policy, minute(10), 0)
  history.rerun(row, policy, minute(20), 0)
  history.postpone(policy, minute(30))
  history.arrive_late(2, :approved)
  expect history.charges == 1 and history.item.status is :due(_)

  history.attempt(:answered(:approved), dies: false, policy, minute(40), 0)
  expect history.charges == 1 and history.tries == 3 and history.item.status is :settled
}
