import random
import server/saved_state
import ./model
import ./news { AboutMember, News, Reminder }
import ./state { Account, Suspension, Vouch }

const today = Moment.epoch()
const live = Vouch { expires_at: today + 1ms }
const expired = Vouch { expires_at: today }

// The members are named by their numbers, and 0 is a founder.
fn state_of(count: Int, vouches: [(Int, Int)]) -> State {
  var state = State {}
  for at in 0..count {
    state.accounts.insert("{at}", Account { id: "{at}", is_founder: at == 0 })
  }

  for (sponsor, member) in vouches { state.vouches.put(("{sponsor}", "{member}"), live) }
  state
}

fn record(edit state: State, loss: Loss) {
  state.unreviewed_losses.insert(state.revision.zero_pad(9), loss)
  state.revision += 1
}

fn withdraw(edit state: State, sponsor: Str, member: Str) {
  if not state.vouches.has((sponsor, member)) { return }
  state.vouches.remove((sponsor, member))
  record(edit state, :vouch_withdrawn(AboutVouch { sponsor, member }))
}

// Returns what each member was told before the review ended or was cut off.
fn run_review(
  edit state: State,
  max_steps: Size = 1_000,
  saved_at: Moment = today,
) -> Map<Text, Weakening> {
  var tx = saved_state.fake_tx("", saved_at), told = Map<Text, Weakening>()
  steps = plan(state, today)
  for step in steps.first_items(max_steps) {
    save(edit state, edit tx, step)
    if step is :report(Finding { name, weakening: some(weakening), .. }) { told[name] = weakening }
  }

  told
}

const size = 7

fn change_at_random(edit state: State, edit rng: random.Rng) {
  (name, other) = ("{rng.below(size)}", "{rng.below(size)}")
  suspension = Suspension { since: today, holds: [:single("spam")] }
  about = AboutMember { member: name }
  match rng.below(16) {
    0 => {
      _ = state.accounts.update(name, account => { account.is_founder = not account.is_founder })
      if state.accounts.get(name)?.is_founder == false {
        record(edit state, :founder_retired(about))
      }
    }
    1 => {
      if state.accounts.get(name) is some(Account { suspension: none, .. }) {
        record(edit state, :member_suspended(about))
      }

      _ = state.accounts.update(name, account => { account.suspension = suspension })
    }
    2..=4 => _ = state.accounts.update(name, account => { account.suspension = none })
    5..=7 => withdraw(edit state, name, other)
    8..=9 => state.vouches.put((name, other), expired)
    else => state.vouches.put((name, other), live)
  }
}

fn is_suspended(state: State, member: Int) -> Bool {
  state.accounts.get("{member}") is some(Account { suspension: some(_), .. })
}

fn as_model(state: State) -> model.Community {
  active = List.filled_by(size, at => at).filter(member => not is_suspended(state, member))
  pairs = active.flat_map(sponsor => active.map(member => (sponsor, member)))
  model.Community {
    founders: active.filter(member => state.accounts.get("{member}")?.is_founder == true),
    vouches: pairs.filter(pair => state.vouches.get(("{pair.0}", "{pair.1}")) == live),
  }
}

test "levels match the model, and just those whose support weakened are told" (seed: u64) {
  var rng = random.new(seed), state = state_of(size, [])
  _ = run_review(edit state)

  // The community as it was when each member last had a place in it.
  var known = List.filled(size, as_model(state))
  for _ in 0..20 {
    for _ in 0..=rng.below(8) { change_at_random(edit state, edit rng) }
    (after, network) = (as_model(state), Network(state, today))
    told = run_review(edit state)

    for member in 0..size {
      name = "{member}"
      if is_suspended(state, member) {
        expect network.level(name) == :suspended and not told.has(name)
        continue
      }

      before = replace(edit known[member], after)
      expect network.level(name).name == after.level(member)
      expect told.has(name) == model.has_weakened(before, after, member)
      if told.get(name) is some(notice) {
        expect notice.previous_level.name == before.level(member)
        expect notice.level.name == after.level(member)
        expect notice.narrows_to == after.bottlenecks(member).map(person => "{person}")
      }
    }
  }
}

// Whether a vouch between these two would be in no chain, whatever other vouches the member had.
fn is_idle(state: State, sponsor: Int, member: Int) -> Bool {
  expected = as_model(state)
  expected.level(sponsor) == "newcomer"
    or expected.founders.has(member)
    or is_suspended(state, member)
}

test "each notice names a loss, and never a vouch that supported nobody" (seed: u64) {
  var rng = random.new(seed), state = state_of(size, [])
  _ = run_review(edit state)
  for _ in 0..20 {
    before = copy state
    for _ in 0..=rng.below(8) { change_at_random(edit state, edit rng) }

    var noisy = copy state
    for _ in 0..size {
      (sponsor, member) = (rng.below(size), rng.below(size))
      if is_idle(before, sponsor, member) and is_idle(state, sponsor, member) {
        record(edit noisy, :vouch_withdrawn(AboutVouch {
          sponsor: "{sponsor}",
          member: "{member}",
        }))
      }
    }

    told = run_review(edit state)
    expect run_review(edit noisy) == told
    for member in 0..size {
      if told.get("{member}") is some(notice) and not is_suspended(before, member) {
        expect notice.nearest_loss is not none
      }
    }
  }
}

test "after changes that alter nobody's support, a review looks at nobody" (seed: u64) {
  var rng = random.new(seed), state = state_of(size, [])
  for _ in 0..rng.below(40) { change_at_random(edit state, edit rng) }
  _ = run_review(edit state)

  expected = as_model(state)
  state.accounts.insert("new", Account { id: "new" })
  for _ in 0..size {
    (sponsor, member) = (rng.below(size), rng.below(size))
    key = ("{sponsor}", "{member}")
    if expected.level(sponsor) == "newcomer" or is_suspended(state, member) {
      if state.vouches.has(key) {
        withdraw(edit state, key.0, key.1)
      } else {
        state.vouches.put(key, live)
      }
    } else if state.vouches.get(key) == live {
      state.vouches.put(key, Vouch { expires_at: today + 1h })
    }
  }

  // A review that looked at a member who has support would put their summary back.
  state.summaries.clear()
  _ = run_review(edit state)
  expect state.summaries.size() == 0 and state.unreviewed_losses.size() == 0
}

test "the end of a long line hears of a new bottleneck far away, but not of a gain" {
  line = List.filled_by(30, at => (at, at + 1))
  var state = state_of(31, line + [(0, 2)])
  _ = run_review(edit state)
  state.vouches.remove(("0", "2"))
  expect run_review(edit state).get("30")?.narrows_to == List.filled_by(20, at => "{29 - at}")
  state.vouches.put(("27", "29"), live)
  expect run_review(edit state).is_empty()
}

test "an expiry is named before its job has run, and a stranger's withdrawal isn't blamed" {
  var state = state_of(4, [(0, 1), (1, 2)])
  _ = run_review(edit state)
  state.vouches.put(("0", "1"), expired)
  state.unreviewed_losses.insert("a", :vouch_withdrawn(AboutVouch { sponsor: "3", member: "2" }))
  expect run_review(edit state).get("2") == Weakening {
    previous_level: :vouched,
    level: :newcomer,
    narrows_to: [],
    nearest_loss: Loss.vouch_expired(AboutVouch { sponsor: "0", member: "1" }),
  }
}

test "a withdrawal by someone who was already suspended isn't blamed" {
  var state = state_of(4, [(0, 1), (1, 2), (0, 3), (3, 2)])
  _ = run_review(edit state)
  state.accounts.put("3", Account {
    id: "3",
    suspension: Suspension { since: today, holds: [:single("spam")] },
  })

  _ = run_review(edit state)
  withdraw(edit state, "3", "2")
  withdraw(edit state, "0", "1")
  expect run_review(edit state)["2"].nearest_loss
    == Loss.vouch_withdrawn(AboutVouch { sponsor: "0", member: "1" })
}

test "the withdrawal of a vouch for a founder isn't blamed" {
  var state = state_of(5, [(0, 1), (1, 2), (2, 3), (0, 3), (0, 4), (4, 0)])
  _ = run_review(edit state)
  withdraw(edit state, "4", "0")
  withdraw(edit state, "0", "1")
  expect run_review(edit state)["3"].nearest_loss
    == Loss.vouch_withdrawn(AboutVouch { sponsor: "0", member: "1" })
}

// The founder's withdrawal leaves a line of three with no support.
fn after_a_withdrawal() -> State {
  var state = state_of(4, [(0, 1), (1, 2), (2, 3)])
  _ = run_review(edit state)
  withdraw(edit state, "0", "1")
  state
}

test "wherever a review is cut off, the next one tells the rest the same, and tidies up" {
  var uncut = after_a_withdrawal(), state = after_a_withdrawal()
  first = run_review(edit state, max_steps: each(0..=9))
  rest = run_review(edit state)
  expect first.size + rest.size == 3
  for name, notice in run_review(edit uncut) {
    expect (first.get(name) else rest.get(name)) == notice
  }

  expect state.summaries.all().keys() == ["0"] and state.unreviewed_losses.size() == 0
}

test "support that returns before a cut-off review is run again isn't a weakening" {
  var state = after_a_withdrawal()
  _ = run_review(edit state, max_steps: each(0..=9))
  state.vouches.put(("0", "1"), live)
  expect run_review(edit state).is_empty()

  // The network is as it was at first, but that review still had to mend the summaries.
  withdraw(edit state, "0", "1")
  expect run_review(edit state).size == 3
}

type Kind = expiring | expired | withdrawn | suspended | reinstated | retired

// Sends Vic this kind of news of the sponsor, and returns the notice's key.
fn tell_vic(edit state: State, kind: Kind, sponsor: Str, at: Moment) -> (Text, Text) {
  (vouch, person) = (AboutVouch { sponsor, member: "vic" }, AboutMember { member: sponsor })
  news: News = match kind {
    :expiring => :vouch_expiring(Reminder { sponsor, member: "vic", expires_at: today })
    :expired => :vouch_expired(vouch)
    :withdrawn => :vouch_withdrawn(vouch)
    :suspended => :member_suspended(person)
    :reinstated => :member_reinstated(person)
    :retired => :founder_retired(person)
  }

  var tx = saved_state.fake_tx("", at)
  notices.send(edit state, edit tx, "vic", news)
  state.notices.all().under("vic").reversed().limit(1).keys()[0]
}

fn suspend(edit state: State, name: Str, since: Moment = today) {
  suspension = Suspension { since, holds: [:single("spam")] }
  _ = state.accounts.update(name, account => { account.suspension = suspension })
  record(edit state, :member_suspended(AboutMember { member: name }))
}

const ring = List.filled_by(100, at => "r{at}")

// Adds Vic, and a ring for which a founder called Gate may vouch.
fn with_ring(take state: State, has_support: Bool) -> State {
  for name in ring + ["vic", "gate"] {
    state.accounts.insert(name, Account { id: name, is_founder: name == "gate" })
  }

  if has_support {
    for name in ring { state.vouches.put(("gate", name), live) }
  }

  state
}

// How a ring comes to have no support.
type Fate = never_had_any | cut_off | suspended | just_suspended | reinstated_but_cut_off

fn meet_fate(edit state: State, fate: Fate) {
  for name in ring {
    if fate is :suspended | :just_suspended | :reinstated_but_cut_off { suspend(edit state, name) }
    if fate is :cut_off | :reinstated_but_cut_off { withdraw(edit state, "gate", name) }
  }

  if fate is not :just_suspended { _ = run_review(edit state) }
  if fate is :reinstated_but_cut_off {
    for name in ring {
      _ = state.accounts.update(name, account => { account.suspension = none })
    }
  }
}

// A review may run at any point, or at none, between a change and the notice.
test "no accounts without support push out news of a sponsor who had some when it was sent" (
  seed: u64,
  kind: Kind,
  fate: Fate,
) {
  // The notices of those suspensions would be about real sponsors too.
  if kind is :suspended and fate is :just_suspended { return }

  var rng = random.new(seed), state = with_ring(state_of(size, []), fate is not :never_had_any)
  for _ in 0..3 {
    _ = run_review(edit state, saved_at: today - 2h)
    for _ in 0..rng.below(16) { change_at_random(edit state, edit rng) }
  }

  expected = as_model(state)
  real = List.filled_by(size, at => at).filter(member => expected.level(member) != "newcomer")
  sponsor = "{rng.choice(real) else return}"
  if kind is :suspended { suspend(edit state, sponsor, since: today - 1h) }
  key = tell_vic(edit state, kind, sponsor, at: today - 1h)
  for _ in 0..2 {
    for _ in 0..rng.below(16) { change_at_random(edit state, edit rng) }
    _ = run_review(edit state)
  }

  meet_fate(edit state, fate)
  for name in ring + List.filled_by(150, at => "stranger{at}") {
    if not state.accounts.has(name) { state.accounts.insert(name, Account { id: name }) }
    _ = tell_vic(edit state, kind, name, at: today + 1h)
  }

  expect state.notices.has(key) and state.notices.count_under("vic") <= 201
}

test "strangers don't push out a reminder once its sponsor has support" {
  var state = with_ring(state_of(2, []), has_support: false)
  is_reinstated = each(false, true)
  if is_reinstated {
    state.vouches.put(("0", "1"), live)
    _ = run_review(edit state, saved_at: today - 3h)
    suspend(edit state, "1", since: today - 2h)
  }

  _ = run_review(edit state, saved_at: today - 2h)
  key = tell_vic(edit state, :expiring, "1", at: today - 1h)
  state.vouches.put(("0", "1"), live)
  state.accounts.put("1", Account { id: "1" })
  _ = run_review(edit state)
  for name in ring { _ = tell_vic(edit state, :expiring, name, at: today + 1h) }
  expect state.notices.has(key)
}

test "strangers who are reinstated along with a real sponsor don't push out the news of it" {
  var state = with_ring(state_of(2, [(0, 1)]), has_support: false)
  _ = run_review(edit state)
  suspend(edit state, "1")
  _ = run_review(edit state)
  state.accounts.put("1", Account { id: "1" })
  key = tell_vic(edit state, :reinstated, "1", at: today + 1h)
  for name in ring { _ = tell_vic(edit state, :reinstated, name, at: today + 1h) }
  expect state.notices.has(key)
}
