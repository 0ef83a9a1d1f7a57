// These tests run the real server on a simulated network, disk and clock.
import json
import tasks
import server/access_test { Customer }
import server/request_search
import server/scenarios { TestClient, anonymous, day, kill, move_clock, start, wait }
import server/two_worlds
import ./model
import ./scenes/helpers/communities {
  People, community, fooled_by_a_ring, incident_for, preview_for,
}
import ./scenes/helpers/replies { column, fields_at, lines_of, names_in, notice_types, plain_vouch }
import ./scenes/helpers/routes { abuse_routes, body_for, paths_of }
import ./scenes/helpers/setup {
  add_second_operator, bearer_of, computer_key, from_now, let_review_finish, log_in, op_key,
  other_key, password_of, sign_up, with_keys, with_server,
}

test "a suspended member sees why, and can withdraw a vouch but not give one" with scenarios {
  with_server(() => {
    people = community("fay", "ann bo", "fay>ann ann>bo")
    people.suspend("ann")
    ann = log_in("ann")
    expect ann.get("/me").text_at("suspension.reason") == "spam"
    expect not people.named("bo").get("/members/ann").contains("spam")
    expect ann.put("/vouches/bo", "").text_at("error") == "suspended"
    expect ann.delete("/suspensions/ann").status() == 403
    people.withdraw("ann", "bo")
  })
}

test "a new operator can take away an old one's powers" with scenarios {
  with_server(() => {
    (first, _) = (log_in("op"), sign_up("ann"))
    expect first.put("/suspensions/op", `{"reason":"oops"}`).text_at("error") == "own_account"
    add_second_operator()
    expect log_in("op2").put("/suspensions/op", `{"reason":"stolen"}`).status() == 204
    expect first.delete("/suspensions/op").status() == 403
    expect first.put("/suspensions/op2", `{"reason":"revenge"}`).status() == 403
    expect first.put("/founders/ann", "").status() == 403
    expect first.get("/members/ann/support").status() == 403
  })
}

// This finds each route by itself, so it also covers those that are added later.
test "every route that refuses a member also refuses a suspended operator" with scenarios {
  with_server(() => {
    people = community("fay", "ann bo", "fay>ann")
    add_second_operator()
    expect log_in("op2").put("/suspensions/op", `{"reason":"stolen"}`).status() == 204

    var refusals = 0
    for (method, pattern) in scenarios.served_routes() {
      if pattern == "/logout" { continue }
      for path in paths_of(pattern, ["fay", "ann"]) {
        if people.named("bo").call(method, path, "").status() != 403 { continue }
        expect people.named("op").call(method, path, "").text_at("error") == "suspended"
        refusals += 1
      }
    }

    expect refusals >= 10
  })
}

test "the computer can't tell who vouches for Ann, or why Bo is suspended" with scenarios {
  set_time_limit(5m)
  two_worlds.run(with_keys, worlds => {
    people = community("fay gus", "ann bo", "")
    _ = worlds.secretly_either(
      owner: people.named("op"),
      outsiders: [bearer_of(computer_key)],
      () => {
        people.vouch("fay", "ann")
        people.named("op").put("/suspensions/bo", `{"reason":"spam"}`)
      },
      () => {
        people.vouch("gus", "ann")
        people.named("op").put("/suspensions/bo", `{"reason":"mined coins all night"}`)
      },
    )

    let_review_finish()
    worlds.also_get(["/members/ann", "/members/ann/support", "/members/bo/support"])
  })
}

test "when two operators suspend each other at once, one of them keeps their powers"
    with scenarios {
  set_time_limit(5m)
  with_server(() => {
    add_second_operator()
    requests = [(log_in("op"), "/suspensions/op2"), (log_in("op2"), "/suspensions/op")]
    statuses = simulate(only: [], () => tasks.map(requests, ((operator, path)) => {
      operator.put(path, `{"reason":"stolen"}`).status()
    }))

    expect statuses.sorted() == [204, 403]
  })
}

type Person = ann | bo | cy | dee

// An incident ends just before this many steps of 90 days have passed.
type Term = Int where 1 <= it <= 2
type Pick = Int where 1 <= it <= 3

type Action =
  | vouch(Person, Person)
  | withdraw(Person, Person)
  | set_founder(Person, Bool)
  | set_suspended(Person, Bool)
  | open_incident(Person, Person, Term?)
  | close_incident(Pick)
  | pass_90_days
  | crash

type Actions = List<Action> where it.size <= 10

data ModelIncident { holds: Set<Person>, days_left: Int?, until: Text? }

// What the server should hold. Each vouch has the number of days that are left of it.
data Ledger {
  founders: Set<Person> = Set(),
  singly_suspended: Set<Person> = Set(),
  incidents: List<ModelIncident> = [],
  vouches: Map<(Person, Person), Int> = Map(),
  record: List<Text> = [],
  suspended_since: Map<Person, Text> = Map(),
}

fn Ledger.is_suspended(self, person: Person) -> Bool {
  @singly_suspended.has(person) or @incidents.any(incident => incident.holds.has(person))
}

fn Ledger.as_model(self) -> model.Community {
  model.Community {
    founders: @founders.keys()
      .filter(person => not @is_suspended(person))
      .map(person => Int(person)),
    vouches: @vouches.keys()
      .filter(((sponsor, member)) => not @is_suspended(sponsor) and not @is_suspended(member))
      .map(((sponsor, member)) => (Int(sponsor), Int(member))),
  }
}

fn Ledger.level(self, person: Person) -> Text {
  if @is_suspended(person) { "suspended" } else { @as_model().level(Int(person)) }
}

fn names_of(people: Set<Person>) -> List<Text> { people.map(person => "{person}").sorted() }

fn Ledger.close(edit self, id: Int, entry: Str) {
  held = replace(edit @incidents[id - 1].holds, Set())
  if not held.is_empty() { @record.push("{entry} [{names_of(held).join(",")}] {id}") }
}

// Also expects a preview to foresee what the incident does.
fn open_in_both(people: People, edit ledger: Ledger, holds: Set<Person>, days: Int?) {
  (before, names) = (copy ledger, names_of(holds))
  until = days.map(count => from_now(day * (count - 1)))
  ledger.incidents.push(ModelIncident { holds, days_left: days, until })
  ledger.record.push("op incident_opened [{names.join(",")}] ring {ledger.incidents.size}")
  changed = Person.all.filter(person => before.level(person) != ledger.level(person))
  preview = people.named("op").post("/previews", preview_for(names.join(" ")))
  expect lines_of(preview, "changes", "name level new_level")
    == changed.map(person => "{person} {before.level(person)} {ledger.level(person)}")
  people.open(names.join(" "), until: until)
}

// Dates each suspension that the latest action began, and forgets those that it ended.
fn Ledger.date_suspensions(edit self, people: People) {
  for person in Person.all {
    if not @is_suspended(person) {
      _ = @suspended_since.swap_remove(person)
    } else if not @suspended_since.has(person) {
      @suspended_since[person] = people.named("op").get("/actions").text_at("items.0.at")
    }
  }
}

// The person's name and any suspension, as `lines_of` gives them from another member's list.
fn Ledger.as_other_end(self, person: Person) -> Text {
  since = @suspended_since.get(person) else return "{person}"
  ends = @incidents.filter(incident => incident.holds.has(person)).map(incident => incident.until)
  if @singly_suspended.has(person) or ends.has(none) { return "{person} \{since:{since}}" }
  "{person} \{since:{since},until:{ends.filter_map(end => end).sorted()[ends.size - 1]}}"
}

fn expect_same_vouches(client: TestClient, ledger: Ledger, person: Person) {
  sponsors = Person.all.filter(other => ledger.vouches.has((other, person)))
  expect lines_of(client.get("/me/sponsors"), "items", "sponsor suspension")
    == sponsors.map(other => ledger.as_other_end(other))

  vouched_for = Person.all.filter(other => ledger.vouches.has((person, other)))
  expect lines_of(client.get("/me/vouches"), "items", "member suspension")
    == vouched_for.map(other => ledger.as_other_end(other))
}

// Takes the action in both, and expects the server to accept it just when it's valid.
fn act(edit people: People, edit ledger: Ledger, action: Action) {
  operator = people.named("op")
  match action {
    :vouch(sponsor, member) => {
      status = people.named(sponsor.name).put("/vouches/{member}", "").status()
      expect status
        == if ledger.is_suspended(sponsor) { 403 } else if sponsor == member { 409 } else { 200 }
      if status == 200 { ledger.vouches[(sponsor, member)] = 180 }
    }
    :withdraw(sponsor, member) => {
      status = people.named(sponsor.name).delete("/vouches/{member}").status()
      expect status == if ledger.vouches.swap_remove((sponsor, member)) is none { 404 } else { 204 }
    }
    :set_founder(person, is_on) => {
      expect operator.call(if is_on { "PUT" } else { "DELETE" }, "/founders/{person}", "").status()
        == 204
      if is_on != ledger.founders.has(person) {
        ledger.record.push("op founder_{if is_on { "named" } else { "retired" }} [{person}]")
      }

      if is_on { ledger.founders.add(person) } else { _ = ledger.founders.swap_remove(person) }
    }
    :set_suspended(person, true) => {
      reason = "reason{ledger.record.size}"
      body = json.object().put("reason", reason).finish()
      expect operator.put("/suspensions/{person}", body).status() == 204
      ledger.singly_suspended.add(person)
      ledger.record.push("op suspended [{person}] {reason}")
    }
    :set_suspended(person, false) => {
      people.reinstate(person.name)
      if ledger.is_suspended(person) { ledger.record.push("op reinstated [{person}]") }
      _ = ledger.singly_suspended.swap_remove(person)
      for edit incident in ledger.incidents { _ = incident.holds.swap_remove(person) }
    }
    :open_incident(one, other, term) => {
      open_in_both(people, edit ledger, Set.of([one, other]), term.map(steps => steps * 90))
    }
    :close_incident(id) => {
      exists = id <= ledger.incidents.size
      expect operator.delete("/incidents/{id}").status() == if exists { 204 } else { 404 }
      if exists { ledger.close(id, "op incident_closed") }
    }
    :pass_90_days => {
      move_clock(day * 90)
      for key in ledger.vouches.keys() { ledger.vouches[key] -= 90 }
      ledger.vouches.retain((_, days) => days > 0)
      for at in 0..ledger.incidents.size {
        days = ledger.incidents[at].days_left else continue
        ledger.incidents[at].days_left = days - 90
        if days == 90 { ledger.close(at + 1, "incident_closed") }
      }

      for name in people.clients.keys() { people.clients[name] = log_in(name) }
    }
    :crash => {
      kill()
      start([])
    }
  }
}

test "the server's levels, bottlenecks, vouches and notices agree with the model" (actions: Actions)
    with scenarios {
  set_time_limit(5m)
  with_server(() => {
    var people = community("", "ann bo cy dee", ""), told = List.filled(Person.all.size, 0)
    var ledger = Ledger {}

    // Dee begins with three chains, one of which is halfway to its expiry.
    opening: List<Action> = [
      :set_founder(:ann, true),
      :vouch(:ann, :bo),
      :pass_90_days,
      :vouch(:ann, :cy),
      :vouch(:ann, :dee),
      :vouch(:bo, :dee),
      :vouch(:cy, :dee),
    ]

    // The community as it was when each member last had a place in it.
    var known = List.filled(Person.all.size, ledger.as_model())
    for action in opening + actions {
      act(edit people, edit ledger, action)
      ledger.date_suspensions(people)
      wait(5s)

      // Incidents that are due together may close in either order.
      expect people.record().sorted() == ledger.record.sorted()
      for at, incident in ledger.incidents {
        expect people.holds(at + 1) == json.encode(names_of(incident.holds))
      }

      after = ledger.as_model()
      for at, person in Person.all {
        (client, is_suspended) = (people.named(person.name), ledger.is_suspended(person))
        level = ledger.level(person)
        support = client.get("/me")
        expect support.text_at("level") == level and people.level(person.name) == level
        expect support.json_at("narrows_to")
          == json.encode(after.bottlenecks(at).map(each => Person.all[each].name))
        if not is_suspended {
          if model.has_weakened(known[at], after, at) { told[at] += 1 }
          known[at] = after
        }

        expect notice_types(client).count(kind => kind == "support_weakened") == told[at]
        expect_same_vouches(client, ledger, person)
      }
    }
  })
}

type Event =
  | vouch(Person, Person)
  | withdraw(Person, Person)
  | set_founder(Person, Bool)
  | set_suspended(Person, Bool)
  | pass_7_days
  | pass_166_days

type Events = List<Event> where it.size <= 8

// What each member should have been told of expiries, as "reader type sponsor member".
data Expiries {
  ever_supported: Set<Person> = Set(),
  warned: Set<(Person, Person, Person)> = Set(),  // Who was warned of which vouch's present term.
  told: List<Text> = [],
}

fn Expiries.catch_up(edit self, edit ledger: Ledger) {
  for (sponsor, member), days_left in ledger.vouches {
    for reader in [sponsor, member] {
      if days_left > 14 { _ = @warned.swap_remove((reader, sponsor, member)) }
      if not @ever_supported.has(reader) and not @ever_supported.has(sponsor) { continue }
      if days_left <= 0 {
        @told.push("{reader} vouch_expired {sponsor} {member}")
      } else if days_left <= 14 and not @warned.has((reader, sponsor, member)) {
        @warned.add((reader, sponsor, member))
        @told.push("{reader} vouch_expiring {sponsor} {member}")
      }
    }
  }

  ledger.vouches.retain((_, days_left) => days_left > 0)
}

fn pass_days(edit people: People, edit ledger: Ledger, days: Int) {
  move_clock(day * days)
  for key in ledger.vouches.keys() { ledger.vouches[key] -= days }
  for name in people.clients.keys() { people.clients[name] = log_in(name) }
}

test "a member hears once of each expiry just if they or its sponsor ever had support" (
  events: Events,
) with scenarios {
  set_time_limit(5m)
  with_server(() => {
    var people = community("", "ann bo cy dee", ""), ledger = Ledger {}, expiries = Expiries {}

    // Nobody has support yet, and these vouches have just come due for their reminders.
    opening: List<Event> = [:vouch(:ann, :bo), :vouch(:bo, :cy), :vouch(:dee, :cy), :pass_166_days]
    for event in opening + events {
      match event {
        :vouch(sponsor, member) => act(edit people, edit ledger, :vouch(sponsor, member))
        :withdraw(sponsor, member) => act(edit people, edit ledger, :withdraw(sponsor, member))
        :set_founder(person, is_on) => act(edit people, edit ledger, :set_founder(person, is_on))
        :set_suspended(person, is_on) =>
          act(edit people, edit ledger, :set_suspended(person, is_on))
        :pass_7_days => pass_days(edit people, edit ledger, 7)
        :pass_166_days => pass_days(edit people, edit ledger, 166)
      }

      wait(5s)
      if event is not :pass_7_days | :pass_166_days {
        supported =
          Person.all.filter(person => ledger.level(person) is not "newcomer" | "suspended")
        expiries.ever_supported.extend(supported)
      }

      expiries.catch_up(edit ledger)
      told = Person.all.flat_map(person => {
        inbox = people.named(person.name).get("/me/notices?limit=100")
        lines = lines_of(inbox, "items", "type sponsor member")
        lines.filter(line => line.starts_with("vouch_expir")).map(line => "{person} {line}")
      })

      expect told.sorted() == expiries.told.sorted()
    }
  })
}

test "another member can't tell that Ann has a notice" with scenarios {
  set_time_limit(5m)
  two_worlds.run(with_server, worlds => {
    people = community("fay", "ann bo cy", "fay>ann fay>bo cy>bo")
    outsiders = [people.named("bo"), people.named("fay"), people.named("op"), anonymous()]
    _ = worlds.secretly(people.named("ann"), outsiders, () => {
      people.vouch("cy", "ann")
      people.withdraw("cy", "ann")
      people.named("cy").put("/vouches/ann", "")
    })

    // This tells Bo just after Ann, in the same change, so the id of his notice might count hers.
    people.suspend("cy")
    people.withdraw("cy", "bo")

    // An operator may trace Cy's vouches, so neither world ends with one for Ann.
    _ = worlds.secretly(people.named("ann"), outsiders, () => {
      people.named("cy").delete("/vouches/ann")
    })

    let_review_finish()
    worlds.also_get(["/me/notices?limit=1"])
  })
}

test "another member can't tell why Ann is suspended" with scenarios {
  set_time_limit(5m)
  two_worlds.run(with_server, worlds => {
    people = community("fay", "ann bo", "fay>ann ann>bo")
    _ = worlds.secretly_either(
      owner: people.named("ann"),
      outsiders: [people.named("bo"), people.named("fay"), anonymous()],
      () => people.named("op").put("/suspensions/ann", `{"reason":"spam"}`),
      () => people.named("op").put("/suspensions/ann", `{"reason":"mined coins all night"}`),
    )

    let_review_finish()
  })
}

// A member who has a sponsor, a vouch and some notices. The next two tests find each route by
// themselves.
fn set_up_customer(name: Str) -> Customer {
  friend = "{name}-friend"
  people = community(friend, name, "{friend}>{name} {name}>{friend}")
  people.withdraw(name, friend)
  people.vouch(name, friend)
  people.suspend(friend)
  people.reinstate(friend)
  incident = people.named("op").post("/incidents", incident_for("{name} {friend}"))
  people.close(incident.int_at("id"))

  password = password_of(name)
  change = json.object().put("old_password", password).put("password", password).finish()
  expect people.named(name).put("/me/password", change).status() == 200

  spare = log_in(name)
  Customer {
    people: [log_in(name)],
    leavers: [(spare, spare.new_request("POST", "/logout", ""))],
    staff: [people.named("op")],
    staff_only: [
      "/founders/*",
      "/suspensions/*",
      "/previews",
      "/incidents/*",
      "/actions",
      "/members/:name/vouches",
      "/members/:name/sponsors",
    ],
  }
}

test "each route keeps members apart" with scenarios {
  set_time_limit(5m)

  // Any member may see another's level, and vouch for them.
  access_test.run(with_server, set_up_customer, [
    :shared_reply("GET /members"),
    :shared_input("GET /members/:name", "name"),
    :shared_input("PUT /vouches/:name", "name"),
  ])
}

test "no sequence of requests breaks a rule" (seed: request_search.Seed) with scenarios {
  request_search.run(with_server, seed, set_up_customer)
}

// Expects 403 from each of `abuse_routes`, and returns the errors' codes.
fn refusals_of(client: TestClient) -> Set<Text> {
  var codes = Set<Text>()
  for (method, pattern) in scenarios.served_routes() {
    route = "{method} {pattern}"
    if not abuse_routes.has(route) { continue }
    for path in scenarios.fill_in_path(pattern, ["dan", "fay", "op", "1", "9"]) {
      for body in ["", body_for(route)] {
        reply = client.call(method, path, body)
        expect reply.status() == 403
        codes.add(reply.text_at("error"))
      }
    }
  }

  codes
}

test "members and the computer are refused, whether or not what they ask for exists"
    with scenarios {
  with_keys(() => {
    people = fooled_by_a_ring()
    people.open("r1")
    for client in [people.named("dan"), people.named("fay"), bearer_of(computer_key)] {
      expect not refusals_of(client).is_empty()
    }
  })
}

test "an incident takes away a founder's and an operator's powers, as any suspension does"
    with scenarios {
  with_keys(() => {
    people = fooled_by_a_ring()
    add_second_operator()
    second = bearer_of(other_key)
    before = second.get("/members").body
    expect second.post("/incidents", incident_for("op fay")).text_at("operator") == "op2"
    expect second.get("/actions").text_at("items.0.operator") == "op2"

    let_review_finish()
    for name in names_in("ann bob cat dan r1 r2 r3 r4") {
      expect people.level(name) == "newcomer" and people.told(name, "support_weakened") == 1
    }

    for client in [people.named("op"), bearer_of(op_key)] {
      expect refusals_of(client).keys() == ["suspended"]
    }

    expect second.delete("/incidents/1").status() == 204
    expect people.level("fay") == "founder" and second.get("/members").body == before
  })
}

fn around_ann() -> People { community("fay", "ann bob", "fay>ann op>ann ann>bob ann>op") }

test "with nobody suspended, a vouch has just its two names and its expiry" with scenarios {
  with_server(() => {
    people = around_ann()
    for (reader, path) in [("ann", "/me"), ("op", "/members/ann")] {
      for list in ["sponsors", "vouches"] {
        page = people.named(reader).get("{path}/{list}")
        for at in 0..2 { expect fields_at(page, "items.{at}") == plain_vouch }
      }
    }

    expect fields_at(people.named("fay").put("/vouches/ann", ""), "") == plain_vouch
  })
}

// The suspension beside the only vouch in a list.
fn only_suspension(client: TestClient, path: Str) -> Text {
  page = client.get(path)
  expect page.int_at("items.size") == 1
  page.json_at("items.0.suspension")
}

test "an operator sees a suspension beside each vouch that it stops" with scenarios {
  with_keys(() => {
    people = around_ann()
    people.suspend("ann")
    login = people.named("op")
    since = login.get("/suspensions").text_at("items.0.suspension.since")
    expected = json.object().put("reason", "spam").put("since", since).finish()
    for operator in [login, bearer_of(op_key)] {
      expect column(operator.get("/members/bob/sponsors"), "sponsor") == ["ann"]
      expect only_suspension(operator, "/members/bob/sponsors") == expected
      expect only_suspension(operator, "/members/fay/vouches") == expected
    }

    for path in ["/me/sponsors", "/me/vouches"] { expect only_suspension(login, path) == expected }
  })
}

test "a member sees since and until when the other end is suspended, but not why" with scenarios {
  with_server(() => {
    people = around_ann()
    until = from_now(day * 7)
    people.open("ann", until: until)
    since = people.named("op").get("/incidents/1").text_at("opened_at")
    expected = json.object().put("since", since).put("until", until).finish()
    fay = people.named("fay")
    expect only_suspension(people.named("bob"), "/me/sponsors") == expected
    expect only_suspension(fay, "/me/vouches") == expected
    expect fay.put("/vouches/ann", "").json_at("suspension") == expected

    // A stranger learns no more by vouching for her.
    expect sign_up("nosy").put("/vouches/ann", "").json_at("suspension") == expected
    people.withdraw("fay", "ann")
  })
}

test "a suspended operator isn't shown why the other end is suspended" with scenarios {
  with_keys(() => {
    people = around_ann()
    people.suspend("ann")
    add_second_operator()
    expect bearer_of(other_key).put("/suspensions/op", `{"reason":"stolen"}`).status() == 204
    for path in ["/me/sponsors", "/me/vouches"] {
      expect fields_at(people.named("op").get(path), "items.0.suspension") == "since"
    }
  })
}

test "a member's own suspension isn't shown beside their vouches" with scenarios {
  with_server(() => {
    people = around_ann()
    people.suspend("ann")
    for (reader, path) in [("ann", "/me"), ("op", "/members/ann")] {
      client = people.named(reader)
      (sponsors, given) = (client.get("{path}/sponsors"), client.get("{path}/vouches"))
      expect lines_of(sponsors, "items", "sponsor suspension") == ["fay", "op"]
      expect lines_of(given, "items", "member suspension") == ["bob", "op"]
    }
  })
}

test "a vouch's suspension changes and goes with the incidents that hold its sponsor"
    with scenarios {
  with_server(() => {
    people = around_ann()
    (operator, until) = (people.named("op"), from_now(day * 14))
    people.open("ann", "ring", until)
    wait(1m)
    people.open("ann", "mining", from_now(day * 7))
    since = operator.get("/incidents/1").text_at("opened_at")
    shown = only_suspension(operator, "/members/bob/sponsors")
    expect shown
      == json.object().put("reason", "mining").put("since", since).put("until", until).finish()

    people.close(2)
    expect only_suspension(operator, "/members/bob/sponsors") == shown.replace("mining", "ring")
    move_clock(day * 14 - 1m)
    wait(5s)
    expect fields_at(operator.get("/members/bob/sponsors"), "items.0") == plain_vouch
    expect fields_at(people.named("bob").get("/me/sponsors"), "items.0") == plain_vouch
  })
}

test "a renewal promises no end while a single suspension holds its member" with scenarios {
  with_server(() => {
    people = around_ann()
    operator = people.named("op")
    people.open("ann", until: from_now(day * 7))
    wait(1h)
    people.suspend("ann")
    renewal = operator.put("/vouches/ann", "")
    expect renewal.status() == 200 and renewal.is_time_near("expires_at", day * 180)
    since = operator.get("/incidents/1").text_at("opened_at")
    expect renewal.json_at("suspension")
      == json.object().put("reason", "spam").put("since", since).finish()
  })
}

test "a reinstatement at once puts the lists back as they were" with scenarios {
  with_server(() => {
    people = around_ann()
    (bob, fay) = (people.named("bob"), people.named("fay"))
    before = (bob.get("/me/sponsors").body, fay.get("/me/vouches").body)
    people.suspend("ann")
    people.reinstate("ann")
    expect (bob.get("/me/sponsors").body, fay.get("/me/vouches").body) == before
    expect people.level("bob") == "vouched"
  })
}

test "a list that's read as an incident opens shows all of its suspensions or none" with scenarios {
  set_time_limit(5m)
  with_server(() => {
    people = community("", "ann bo cy", "ann>cy bo>cy cy>ann")
    cy = people.named("cy")
    simulate(only: [], () => {
      _ = tasks.map_index(3, at => match at {
        0 => people.open("ann bo")
        1 => people.vouch("cy", "ann")
        else => {
          shown = lines_of(cy.get("/me/sponsors"), "items", "suspension")
          expect shown.size == 2 and shown[0] == shown[1]
        }
      })
    })

    expect column(cy.get("/me/sponsors"), "suspension.since")
      == column(people.named("op").get("/suspensions"), "suspension.since")
  })
}
