import ./news { AboutMember, AboutVouch }
import ./state { Account }

test "a flood of withdrawals only pushes out that member's oldest withdrawals" {
  var state = State {}, tx = saved_state.fake_tx("", Moment.epoch())
  for name in ["ann", "bo"] { state.accounts.insert(name, Account { id: name }) }
  withdrawal = News.vouch_withdrawn(AboutVouch { sponsor: "pest", member: "ann" })
  send(edit state, edit tx, "ann", :member_suspended(AboutMember { member: "fay" }))
  send(edit state, edit tx, "ann", withdrawal)
  send(edit state, edit tx, "bo", withdrawal)
  earlier = state.notices.all().keys()

  for _ in 0..100 { send(edit state, edit tx, "ann", withdrawal) }
  expect earlier.map(key => state.notices.has(key)) == [true, false, true]
  expect state.notices.count_under("ann") == 101
}

test "new notices come after one that has a store's id" {
  var state = State {}, tx = saved_state.fake_tx("", Moment.epoch())
  state.accounts.insert("ann", Account { id: "ann" })
  news = News.member_suspended(AboutMember { member: "fay" })
  older = "0668a13e46e1cfffffffffffffffffff"
  state.notices.insert(("ann", older), Private("ann", Notice { at: tx.now, news }))
  for _ in 0..2 { send(edit state, edit tx, "ann", news) }
  expect state.notices.all().keys().map(key => key.1) == [older, "0668a13e46e1d0", "0668a13e46e1d1"]
}
