import random
import server/saved_state
import ./fixtures/random_changes { as_model, change_at_random, is_suspended, size }
import ./fixtures/states {
  add_loss, add_members, expired, live, numbered_state, suspend, today, withdraw,
}
import ./model
import ./state { Vouch }

// Returns what each member was told before the review ended or was cut off.
pub fn run_review(
  edit state: State,
  max_steps: Size = 1_000,
  saved_at: Moment = today,
) -> Map<Text, Weakening> {
  var tx = saved_state.fake_tx("", saved_at), told = Map<Text, Weakening>()
  steps = plan(state, today)
  for step in steps.first_items(max_steps) {
    save(edit state, edit tx, step)
    if step is :report(Finding { name, weakening: some(weakening), .. }) { told[name] = weakening }
  }

  told
}

test "levels match the model, and just those whose support weakened are told" (seed: u64) {
  var rng = random.new(seed), state = numbered_state(size)
  _ = run_review(edit state)

  // The community as it was when each member last had a place in it.
  var known = List.filled(size, as_model(state))
  for _ in 0..20 {
    for _ in 0..=rng.below(8) { change_at_random(edit state, edit rng) }
    (after, network) = (as_model(state), Network(state, today))
    told = run_review(edit state)

    for member in 0..size {
      name = "{member}"
      if is_suspended(state, member) {
        expect network.level(name) == :suspended and not told.has(name)
        continue
      }

      before = replace(edit known[member], after)
      expect network.level(name).name == after.level(member)
      expect told.has(name) == model.has_weakened(before, after, member)
      if told.get(name) is some(notice) {
        expect notice.previous_level.name == before.level(member)
        expect notice.level.name == after.level(member)
        expect notice.narrows_to == after.bottlenecks(member).map(person => "{person}")
      }
    }
  }
}

// Whether a vouch between these two would be in no chain, whatever other vouches the member had.
fn is_idle(state: State, sponsor: Int, member: Int) -> Bool {
  expected = as_model(state)
  expected.level(sponsor) == "newcomer"
    or expected.founders.has(member)
    or is_suspended(state, member)
}

test "each notice names a loss, and never a vouch that supported nobody" (seed: u64) {
  var rng = random.new(seed), state = numbered_state(size)
  _ = run_review(edit state)
  for _ in 0..20 {
    before = copy state
    for _ in 0..=rng.below(8) { change_at_random(edit state, edit rng) }

    var noisy = copy state
    for _ in 0..size {
      (sponsor, member) = (rng.below(size), rng.below(size))
      if is_idle(before, sponsor, member) and is_idle(state, sponsor, member) {
        add_loss(edit noisy, :vouch_withdrawn(AboutVouch {
          sponsor: "{sponsor}",
          member: "{member}",
        }))
      }
    }

    told = run_review(edit state)
    expect run_review(edit noisy) == told
    for member in 0..size {
      if told.get("{member}") is some(notice) and not is_suspended(before, member) {
        expect notice.nearest_loss is not none
      }
    }
  }
}

test "after changes that alter nobody's support, a review looks at nobody" (seed: u64) {
  var rng = random.new(seed), state = numbered_state(size)
  for _ in 0..rng.below(40) { change_at_random(edit state, edit rng) }
  _ = run_review(edit state)

  expected = as_model(state)
  add_members(edit state, ["new"])
  for _ in 0..size {
    (sponsor, member) = (rng.below(size), rng.below(size))
    key = ("{sponsor}", "{member}")
    if expected.level(sponsor) == "newcomer" or is_suspended(state, member) {
      if state.vouches.has(key) {
        withdraw(edit state, key.0, key.1)
      } else {
        state.vouches.put(key, live)
      }
    } else if state.vouches.get(key) == live {
      state.vouches.put(key, Vouch { expires_at: today + 1h })
    }
  }

  // A review that looked at a member who has support would put their summary back.
  state.summaries.clear()
  _ = run_review(edit state)
  expect state.summaries.size() == 0 and state.unreviewed_losses.size() == 0
}

test "the end of a long line hears of a new bottleneck far away, but not of a gain" {
  line = List.filled_by(30, at => (at, at + 1))
  var state = numbered_state(31, line + [(0, 2)])
  _ = run_review(edit state)
  state.vouches.remove(("0", "2"))
  expect run_review(edit state).get("30")?.narrows_to == List.filled_by(20, at => "{29 - at}")
  state.vouches.put(("27", "29"), live)
  expect run_review(edit state).is_empty()
}

test "an expiry is named before its job has run, and a stranger's withdrawal isn't blamed" {
  var state = numbered_state(4, [(0, 1), (1, 2)])
  _ = run_review(edit state)
  state.vouches.put(("0", "1"), expired)
  state.unreviewed_losses.insert("a", :vouch_withdrawn(AboutVouch { sponsor: "3", member: "2" }))
  expect run_review(edit state).get("2") == Weakening {
    previous_level: :vouched,
    level: :newcomer,
    narrows_to: [],
    nearest_loss: Loss.vouch_expired(AboutVouch { sponsor: "0", member: "1" }),
  }
}

test "a withdrawal by someone who was already suspended isn't blamed" {
  var state = numbered_state(4, [(0, 1), (1, 2), (0, 3), (3, 2)])
  _ = run_review(edit state)
  suspend(edit state, "3")
  _ = run_review(edit state)
  withdraw(edit state, "3", "2")
  withdraw(edit state, "0", "1")
  expect run_review(edit state)["2"].nearest_loss
    == Loss.vouch_withdrawn(AboutVouch { sponsor: "0", member: "1" })
}

test "the withdrawal of a vouch for a founder isn't blamed" {
  var state = numbered_state(5, [(0, 1), (1, 2), (2, 3), (0, 3), (0, 4), (4, 0)])
  _ = run_review(edit state)
  withdraw(edit state, "4", "0")
  withdraw(edit state, "0", "1")
  expect run_review(edit state)["3"].nearest_loss
    == Loss.vouch_withdrawn(AboutVouch { sponsor: "0", member: "1" })
}

// The founder's withdrawal leaves a line of three with no support.
fn after_a_withdrawal() -> State {
  var state = numbered_state(4, [(0, 1), (1, 2), (2, 3)])
  _ = run_review(edit state)
  withdraw(edit state, "0", "1")
  state
}

test "wherever a review is cut off, the next one tells the rest the same, and tidies up" {
  var uncut = after_a_withdrawal(), state = after_a_withdrawal()
  first = run_review(edit state, max_steps: each(0..=9))
  rest = run_review(edit state)
  expect first.size + rest.size == 3
  for name, notice in run_review(edit uncut) {
    expect (first.get(name) else rest.get(name)) == notice
  }

  expect state.summaries.all().keys() == ["0"] and state.unreviewed_losses.size() == 0
}

test "support that returns before a cut-off review is run again isn't a weakening" {
  var state = after_a_withdrawal()
  _ = run_review(edit state, max_steps: each(0..=9))
  state.vouches.put(("0", "1"), live)
  expect run_review(edit state).is_empty()

  // The network is as it was at first, but that review still had to mend the summaries.
  withdraw(edit state, "0", "1")
  expect run_review(edit state).size == 3
}
