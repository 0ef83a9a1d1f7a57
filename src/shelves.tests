import random
import server/saved_state
import ./fixtures/random_changes { as_model, change_at_random, size }
import ./fixtures/states {
  add_members, live, news_of, numbered_state, reinstate, state_with, suspend, today, withdraw,
}
import ./notices
import ./review { run_review }
import ./state { Account, NoticeKey }

// Each kind of notice that one person, or what happens to them, can bring about.
type SponsorKind = Kind where it is not :support_weakened

// Sends the news, and returns the notice's key.
fn tell(edit state: State, reader: Str, news: News, at: Moment = today) -> NoticeKey {
  var tx = saved_state.fake_tx("", at)
  notices.send(edit state, edit tx, reader, news)
  state.notices.all().under(reader).reversed().limit(1).keys()[0]
}

fn tell_vic(edit state: State, kind: Kind, sponsor: Str, at: Moment = today) -> NoticeKey {
  tell(edit state, "vic", news_of(kind, sponsor, "vic"), at)
}

test "a flood of withdrawals only pushes out that member's oldest withdrawals" {
  var state = state_with(["vic", "bo"])
  earlier = [
    tell_vic(edit state, :member_suspended, "fay"),
    tell_vic(edit state, :vouch_withdrawn, "pest"),
    tell(edit state, "bo", news_of(:vouch_withdrawn, "pest", "bo")),
  ]

  for _ in 0..100 { _ = tell_vic(edit state, :vouch_withdrawn, "pest") }
  expect earlier.map(key => state.notices.has(key)) == [true, false, true]
  expect state.notices.count_under("vic") == 101
}

// A review has seen support for Vic and for this many others, from "real0" on.
fn after_a_review_of(count: Int) -> State {
  var state = state_with(founders: List.filled_by(count, at => "real{at}") + ["vic"])
  _ = run_review(edit state)
  state
}

test "no flood pushes out the latest news of any of 100 real sponsors" (
  seed: u64,
  kind: SponsorKind,
) {
  var rng = random.new(seed), state = after_a_review_of(100), latest = Map<Text, NoticeKey>()
  strangers = 1 + rng.below(300)
  for _ in 0..600 {
    (sponsor, member): (Text, Text) = match rng.below(4) {
      0 => ("stranger{rng.below(strangers)}", "vic")
      1 => ("vic", "friend{rng.below(100)}")
      2 => ("real0", "vic")
      else => ("real{rng.below(100)}", "vic")
    }

    key = tell(edit state, "vic", news_of(kind, sponsor, member))
    if sponsor.starts_with("real") { latest[sponsor] = key }
  }

  expect latest.all((_, key) => state.notices.has(key))
  expect state.notices.size() <= 300
}

test "with news of more than 100 real sponsors, the oldest makes room" {
  var state = after_a_review_of(102)
  for at in reverse 0..102 { _ = tell_vic(edit state, :member_suspended, "real{at}") }
  expect state.notices.all().keys().map(key => key.1) == List.filled_by(100, at => (at + 3).hex(14))
}

const ring = List.filled_by(100, at => "r{at}")

// Adds Vic, and a ring for which a founder called Gate may vouch.
fn with_ring(take state: State, has_support: Bool) -> State {
  add_members(edit state, ring + ["vic"])
  state.accounts.insert("gate", Account { id: "gate", is_founder: true })
  if has_support {
    for name in ring { state.vouches.put(("gate", name), live) }
  }

  state
}

// How a ring comes to have no support.
type Fate = never_had_any | cut_off | suspended | just_suspended | reinstated_but_cut_off

fn meet_fate(edit state: State, fate: Fate) {
  for name in ring {
    if fate is :suspended | :just_suspended | :reinstated_but_cut_off { suspend(edit state, name) }
    if fate is :cut_off | :reinstated_but_cut_off { withdraw(edit state, "gate", name) }
  }

  if fate is not :just_suspended { _ = run_review(edit state) }
  if fate is :reinstated_but_cut_off {
    for name in ring { reinstate(edit state, name) }
  }
}

// A review may run at any point, or at none, between a change and the notice.
test "no accounts without support push out news of a sponsor who had some when it was sent" (
  seed: u64,
  kind: SponsorKind,
  fate: Fate,
) {
  // The notices of those suspensions would be about real sponsors too.
  if kind is :member_suspended and fate is :just_suspended { return }

  var rng = random.new(seed), state = with_ring(numbered_state(size), fate is not :never_had_any)
  for _ in 0..3 {
    _ = run_review(edit state, saved_at: today - 2h)
    for _ in 0..rng.below(16) { change_at_random(edit state, edit rng) }
  }

  expected = as_model(state)
  real = List.filled_by(size, at => at).filter(member => expected.level(member) != "newcomer")
  sponsor = "{rng.choice(real) else return}"
  if kind is :member_suspended { suspend(edit state, sponsor, since: today - 1h) }
  key = tell_vic(edit state, kind, sponsor, at: today - 1h)
  for _ in 0..2 {
    for _ in 0..rng.below(16) { change_at_random(edit state, edit rng) }
    _ = run_review(edit state)
  }

  meet_fate(edit state, fate)
  for name in ring + List.filled_by(150, at => "stranger{at}") {
    add_members(edit state, [name])
    _ = tell_vic(edit state, kind, name, at: today + 1h)
  }

  expect state.notices.has(key) and state.notices.count_under("vic") <= 201
}

test "strangers don't push out a reminder once its sponsor has support" {
  var state = with_ring(numbered_state(2), has_support: false)
  is_reinstated = each(false, true)
  if is_reinstated {
    state.vouches.put(("0", "1"), live)
    _ = run_review(edit state, saved_at: today - 3h)
    suspend(edit state, "1", since: today - 2h)
  }

  _ = run_review(edit state, saved_at: today - 2h)
  key = tell_vic(edit state, :vouch_expiring, "1", at: today - 1h)
  state.vouches.put(("0", "1"), live)
  reinstate(edit state, "1")
  _ = run_review(edit state)
  for name in ring {
    _ = tell_vic(edit state, :vouch_expiring, name, at: today + 1h)
  }

  expect state.notices.has(key)
}

test "strangers who are reinstated along with a real sponsor don't push out the news of it" {
  var state = with_ring(numbered_state(2, [(0, 1)]), has_support: false)
  _ = run_review(edit state)
  suspend(edit state, "1")
  _ = run_review(edit state)
  reinstate(edit state, "1")
  key = tell_vic(edit state, :member_reinstated, "1", at: today + 1h)
  for name in ring {
    _ = tell_vic(edit state, :member_reinstated, name, at: today + 1h)
  }

  expect state.notices.has(key)
}
