// These tests break each rule in `State.rules` on purpose. The routes never do, so nothing else
// would notice if a rule were weakened or removed.

const today = Moment.epoch()

// Returns whether the rules let `user_id` make this edit to a State that has Ann and Bo.
fn is_allowed(user_id: Str, role: Int = 0, make_edit: fn(edit State)) -> Bool {
  var before = State {}
  for name in ["ann", "bo"] { before.accounts.insert(name, Account { id: name }) }
  var after = copy before, tx = saved_state.fake_tx(user_id, today, role)
  make_edit(edit after)
  saved_state.run_rules(before, after, edit tx)
  tx.broken_rule is none
}

test "an account is never deleted or given away" {
  expect is_allowed("cy", state => state.accounts.insert("cy", Account { id: "cy" }))
  expect not is_allowed("ann", role: 1, state => state.accounts.remove("bo"))
  expect not is_allowed("cy", state => state.accounts.put("bo", Account { id: "cy" }))
}
