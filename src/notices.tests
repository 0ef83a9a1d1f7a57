import ./fixtures/states { news_of, state_with, today }

test "new notices come after one that has a store's id" {
  var state = state_with(["ann"]), tx = saved_state.fake_tx("", today)
  news = news_of(:member_suspended, "fay", "ann")
  older = "0668a13e46e1cfffffffffffffffffff"
  state.notices.insert(("ann", older), Private("ann", Notice { at: today, news }))
  for _ in 0..2 { send(edit state, edit tx, "ann", news) }
  expect state.notices.all().keys().map(key => key.1) == [older, "0668a13e46e1d0", "0668a13e46e1d1"]
}
