import random
import ./news { AboutMember, AboutVouch, Reminder }
import ./state { Account, Summary }

test "a flood of withdrawals only pushes out that member's oldest withdrawals" {
  var state = State {}, tx = saved_state.fake_tx("", Moment.epoch())
  for name in ["ann", "bo"] { state.accounts.insert(name, Account { id: name }) }
  withdrawal = News.vouch_withdrawn(AboutVouch { sponsor: "pest", member: "ann" })
  send(edit state, edit tx, "ann", :member_suspended(AboutMember { member: "fay" }))
  send(edit state, edit tx, "ann", withdrawal)
  send(edit state, edit tx, "bo", withdrawal)
  earlier = state.notices.all().keys()

  for _ in 0..100 { send(edit state, edit tx, "ann", withdrawal) }
  expect earlier.map(key => state.notices.has(key)) == [true, false, true]
  expect state.notices.count_under("ann") == 101
}

// Each kind of notice that one person, or what happens to them, can bring about.
fn news_of(sponsor: Str, member: Str) -> List<News> {
  (vouch, person) = (AboutVouch { sponsor, member }, AboutMember { member: sponsor })
  [
    :vouch_expiring(Reminder { sponsor, member, expires_at: Moment.epoch() }),
    :vouch_expired(vouch),
    :vouch_withdrawn(vouch),
    :member_suspended(person),
    :member_reinstated(person),
    :founder_retired(person),
  ]
}

// Ann, and this many members who have support, from "real0" on.
fn with_sponsors(count: Int) -> State {
  var state = State {}
  state.accounts.insert("ann", Account { id: "ann" })
  summary = Summary { level: :vouched, narrows_to: [], bottleneck_count: 0 }
  state.summaries.insert("ann", summary)
  for at in 0..count { state.summaries.insert("real{at}", summary) }
  state
}

test "no flood pushes out the latest news of any of 100 real sponsors" (seed: u64) {
  var rng = random.new(seed)
  var state = with_sponsors(100)
  var tx = saved_state.fake_tx("", Moment.epoch())
  var latest = Map<Text, (Text, Text)>()
  (kind, strangers) = (rng.below(6), 1 + rng.below(300))
  for _ in 0..600 {
    (sponsor, member): (Text, Text) = match rng.below(4) {
      0 => ("stranger{rng.below(strangers)}", "ann")
      1 => ("ann", "friend{rng.below(100)}")
      2 => ("real0", "ann")
      else => ("real{rng.below(100)}", "ann")
    }

    send(edit state, edit tx, "ann", news_of(sponsor, member)[kind])
    if sponsor.starts_with("real") {
      latest[sponsor] = state.notices.all().reversed().limit(1).keys()[0]
    }
  }

  expect latest.all((_, key) => state.notices.has(key))
  expect state.notices.size() <= 300
}

test "with news of more than 100 real sponsors, the oldest makes room" {
  var state = with_sponsors(102), tx = saved_state.fake_tx("", Moment.epoch())
  for at in reverse 0..102 {
    send(edit state, edit tx, "ann", :member_suspended(AboutMember { member: "real{at}" }))
  }

  expect state.notices.all().keys().map(key => key.1) == List.filled_by(100, at => (at + 3).hex(14))
}

test "new notices come after one that has a store's id" {
  var state = State {}, tx = saved_state.fake_tx("", Moment.epoch())
  state.accounts.insert("ann", Account { id: "ann" })
  news = News.member_suspended(AboutMember { member: "fay" })
  older = "0668a13e46e1cfffffffffffffffffff"
  state.notices.insert(("ann", older), Private("ann", Notice { at: tx.now, news }))
  for _ in 0..2 { send(edit state, edit tx, "ann", news) }
  expect state.notices.all().keys().map(key => key.1) == [older, "0668a13e46e1d0", "0668a13e46e1d1"]
}
