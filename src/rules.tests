// These tests break each rule on purpose. The routes never do, so nothing else would notice if a
// rule were weakened or removed.
import settings
import ./actions { Closing, Grounds, Opening }
import ./caller_ids { key_id_for }
import ./fixtures/states { news_of, state_with, today }
import ./reserved_names { ReservedNames }

with settings.Given = settings.give(ReservedNames { names: Set.of(["git", "sid"]) })

const for_spam = Suspension {
  since: today,
  holds: [:single("spam"), :incident(1), :incident(2), :incident(3)],
}

const suspending = Action.suspended(Grounds { reason: "spam" })
const first_entry = Entry { at: today, operator: "ann", action: suspending, members: ["sid"] }
const ring = Incident { operator: "ann", opened_at: today, reason: "ring", members: ["sid"] }

// Returns whether the rules let `user_id` make this edit to a State in which Ann vouches for Bo,
// and so does Sid, who is suspended. It also has the members m0 to m100.
fn is_allowed(user_id: Str, role: Int = 0, make_edit: fn(edit State)) -> Bool {
  var before = state_with(List.filled_by(101, at => "m{at}") + ["ann", "bo"])
  before.accounts.insert("sid", Account { id: "sid", suspension: for_spam })
  before.incidents.insert(1, ring)
  before.incidents.insert(2, Incident { ..ring, until: today })
  before.incidents.insert(3, Incident { ..ring, until: today + 1ms })
  before.record.insert(0, first_entry)
  for name in ["ann", "sid"] {
    before.vouches.insert((name, "bo"), Vouch { expires_at: today + 1h })
  }

  var after = copy before, tx = saved_state.fake_tx(user_id, today, role)
  make_edit(edit after)
  saved_state.run_rules(before, after, edit tx)
  tx.broken_rule is none
}

test "an account is never deleted or given away" {
  expect is_allowed("cy", state => state.accounts.insert("cy", Account { id: "cy" }))
  expect not is_allowed("ann", role: 1, state => state.accounts.remove("bo"))
  expect not is_allowed("cy", state => state.accounts.put("bo", Account { id: "cy" }))
}

test "only an operator's account is made under a reserved name" {
  (name, role) = (each("git", "git2"), each(0, 1))
  is_saved = is_allowed(name, role, state => state.accounts.insert(name, Account { id: name }))
  expect is_saved == (name == "git2" or role == 1)
}

// Changes the account and records it, as a route would.
fn act(edit state: State, operator: Text?, action: Action, name: Text) {
  state.accounts.put(name, action.applied_to(state.account(name), today))
  state.record.insert(state.record.size(), Entry { at: today, operator, action, members: [name] })
}

test "only an operator names a founder or suspends a member" {
  (action, role) = (each(Action.founder_named, suspending), each(0, 1))
  expect is_allowed("ann", role, state => act(edit state, "ann", action, "bo")) == (role == 1)
  expect not is_allowed("ann", state => act(edit state, "ann", action, "ann"))
}

test "nobody's account begins as a founder's" {
  (user, role) = each(("cy", 0), ("ann", 1), ("sid", 1))
  founder = Account { id: "cy", is_founder: true }
  expect not is_allowed(user, role, state => state.accounts.put("cy", founder))
}

test "a suspended operator has no powers, even over their own account" {
  (action, name) =
    each((Action.reinstated, "sid"), (Action.founder_named, "bo"), (suspending, "bo"))
  (ann, sid) = each(("ann", "sid"), (key_id_for("ann"), key_id_for("sid")))
  expect is_allowed(ann, role: 1, state => act(edit state, "ann", action, name))
  expect not is_allowed(sid, role: 1, state => act(edit state, "sid", action, name))
}

test "a change to an account needs one entry, which says just what happened" {
  right = Entry { at: today, operator: "ann", action: :founder_named, members: ["bo"] }
  entries: List<Entry> = each(
    [right],
    [],
    [right, right],
    [Entry { ..right, at: today + 1ms }],
    [Entry { ..right, operator: "bo" }],
    [Entry { ..right, operator: none }],
    [Entry { ..right, action: :founder_retired }],
    [Entry { ..right, members: ["m0"] }],
  )

  is_saved = is_allowed("ann", role: 1, state => {
    state.accounts.put("bo", Account { id: "bo", is_founder: true })
    for entry in entries { state.record.insert(state.record.size(), entry) }
  })

  expect is_saved == (entries == [right])
}

test "an entry is never changed or dropped" {
  forged = Entry { ..first_entry, members: ["bo"] }
  expect not is_allowed("ann", role: 1, state => state.record.put(0, forged))
  expect not is_allowed("ann", role: 1, state => state.record.remove(0))
}

test "without an operator, a hold only ends by itself, when its own incident's time has come" {
  id = each(1, 2, 3)
  closing = Action.incident_closed(Closing { incident: id })
  expect is_allowed("", state => act(edit state, none, closing, "sid")) == (id == 2)
  expect not is_allowed("bo", state => act(edit state, "bo", closing, "sid"))
  expect not is_allowed("sid", role: 1, state => act(edit state, "sid", closing, "sid"))
  expect not is_allowed("", state => act(edit state, none, :reinstated, "sid"))
  expect not is_allowed("", state => {
    act(edit state, none, closing, "sid")
    state.accounts.put("sid", Account { id: "sid" })
  })
}

test "an incident begins by holding all of its members" {
  members: List<Text> = each(["bo"], ["bo", "m0"], ["bo", "sid"])
  is_saved = is_allowed("ann", role: 1, state => {
    state.incidents.insert(4, Incident { ..ring, members })
    act(edit state, "ann", :incident_opened(Opening { incident: 4, reason: "ring" }), "bo")
  })

  expect is_saved == (members == ["bo"])
}

test "an incident's terms never change" {
  edited = each(Incident { ..ring, reason: "spam" }, Incident { ..ring, until: today })
  expect not is_allowed("ann", role: 1, state => state.incidents.put(1, edited))
  expect not is_allowed("ann", role: 1, state => state.incidents.remove(1))
}

test "a suspended member's vouch can be withdrawn or reminded of, but not given or renewed" {
  (member, vouch) = (each("ann", "bo"), Vouch { expires_at: today + vouch_lifetime })
  expect not is_allowed("sid", state => state.vouches.put(("sid", member), vouch))
  expect is_allowed("sid", state => state.vouches.remove(("sid", "bo")))

  reminded = Vouch { expires_at: today + 1h, reminded: :both }
  expect is_allowed("", state => state.vouches.put(("sid", "bo"), reminded))
}

test "only its sponsor gives, renews or withdraws a vouch" {
  (user, vouch) =
    (each("ann", "bo", "", key_id_for("ann")), Vouch { expires_at: today + 24h * 180 })
  is_sponsor = user == "ann"
  expect is_allowed(user, role: 1, state => state.vouches.put(("ann", "m0"), vouch)) == is_sponsor
  expect is_allowed(user, role: 1, state => state.vouches.put(("ann", "bo"), vouch)) == is_sponsor
  expect is_allowed(user, role: 1, state => state.vouches.remove(("ann", "bo"))) == is_sponsor
}

test "a vouch is for another member" {
  (member, vouch) = (each("m0", "ann", "nobody"), Vouch { expires_at: today + vouch_lifetime })
  expect is_allowed("ann", state => state.vouches.put(("ann", member), vouch)) == (member == "m0")
}

test "a vouch can't outlast its term" {
  vouch = Vouch { expires_at: today + 24h * 181 }
  expect not is_allowed("ann", state => state.vouches.put(("ann", "bo"), vouch))
}

test "a member vouches for at most 100 others" {
  (count, vouch) = (each(100, 101), Vouch { expires_at: today + vouch_lifetime })
  is_saved =
    is_allowed("bo", state => for i in 0..count { state.vouches.put(("bo", "m{i}"), vouch) })
  expect is_saved == (count == 100)
}

test "a notice belongs to the member whose inbox it's in" {
  (inbox, owner) = (each("ann", "nobody"), each("ann", "bo"))
  notice = Notice { at: today, news: news_of(:member_suspended, "sid", inbox) }
  is_saved = is_allowed("", state => state.notices.insert((inbox, "1"), Private(owner, notice)))
  expect is_saved == (inbox == owner)
}
