// Takes generated actions on both the server and a slow model of it, and compares the two.
import json
import server/scenarios { TestClient, day, kill, move_clock, start, wait }
import ../model
import ./helpers/communities { People, community, preview_for }
import ./helpers/replies { lines_of, notice_types }
import ./helpers/setup { from_now, log_in, with_server }

type Person = ann | bo | cy | dee

// An incident ends just before this many times 90 days have passed.
type Term = Int where 1 <= it <= 2
type Pick = Int where 1 <= it <= 3

type Action =
  | vouch(Person, Person)
  | withdraw(Person, Person)
  | set_founder(Person, Bool)
  | set_suspended(Person, Bool)
  | open_incident(Person, Person, Term?)
  | close_incident(Pick)
  | pass_7_days
  | pass_90_days
  | pass_166_days
  | crash

type Actions = List<Action> where it.size <= 14

data ModelIncident { holds: Set<Person>, days_left: Int?, until: Text? }

// What the server should hold. Each vouch has the number of days that are left of it.
data Ledger {
  founders: Set<Person> = Set(),
  singly_suspended: Set<Person> = Set(),
  incidents: List<ModelIncident> = [],
  vouches: Map<(Person, Person), Int> = Map(),
  just_expired: List<(Person, Person)> = [],  // The vouches that the latest action outlasted.
  record: List<Text> = [],
  suspended_since: Map<Person, Text> = Map(),
}

fn Ledger.is_suspended(self, person: Person) -> Bool {
  @singly_suspended.has(person) or @incidents.any(incident => incident.holds.has(person))
}

fn Ledger.as_model(self) -> model.Community {
  model.Community {
    founders: @founders.keys()
      .filter(person => not @is_suspended(person))
      .map(person => Int(person)),
    vouches: @vouches.keys()
      .filter(((sponsor, member)) => not @is_suspended(sponsor) and not @is_suspended(member))
      .map(((sponsor, member)) => (Int(sponsor), Int(member))),
  }
}

fn Ledger.level(self, person: Person) -> Text {
  if @is_suspended(person) { "suspended" } else { @as_model().level(Int(person)) }
}

fn names_of(people: Set<Person>) -> List<Text> { people.map(person => "{person}").sorted() }

fn Ledger.close(edit self, id: Int, entry: Str) {
  held = replace(edit @incidents[id - 1].holds, Set())
  if not held.is_empty() { @record.push("{entry} [{names_of(held).join(",")}] {id}") }
}

// Also expects a preview to foresee what the incident does.
fn open_in_both(people: People, edit ledger: Ledger, holds: Set<Person>, days: Int?) {
  (before, names) = (copy ledger, names_of(holds))
  until = days.map(count => from_now(day * count - 1h))
  ledger.incidents.push(ModelIncident { holds, days_left: days, until })
  ledger.record.push("op incident_opened [{names.join(",")}] ring {ledger.incidents.size}")
  changed = Person.all.filter(person => before.level(person) != ledger.level(person))
  preview = people.named("op").post("/previews", preview_for(names.join(" ")))
  expect lines_of(preview, "changes", "name level new_level")
    == changed.map(person => "{person} {before.level(person)} {ledger.level(person)}")
  people.open(names.join(" "), until: until)
}

// Dates each suspension that the latest action began, and forgets those that it ended.
fn Ledger.date_suspensions(edit self, people: People) {
  for person in Person.all {
    if not @is_suspended(person) {
      _ = @suspended_since.swap_remove(person)
    } else if not @suspended_since.has(person) {
      @suspended_since[person] = people.named("op").get("/actions").text_at("items.0.at")
    }
  }
}

// The person's name and any suspension, as `lines_of` gives them from another member's list.
fn Ledger.as_other_end(self, person: Person) -> Text {
  since = @suspended_since.get(person) else return "{person}"
  ends = @incidents.filter(incident => incident.holds.has(person)).map(incident => incident.until)
  if @singly_suspended.has(person) or ends.has(none) { return "{person} \{since:{since}}" }
  "{person} \{since:{since},until:{ends.filter_map(end => end).sorted()[ends.size - 1]}}"
}

fn expect_same_vouches(client: TestClient, ledger: Ledger, person: Person) {
  sponsors = Person.all.filter(other => ledger.vouches.has((other, person)))
  expect lines_of(client.get("/me/sponsors"), "items", "sponsor suspension")
    == sponsors.map(other => ledger.as_other_end(other))

  vouched_for = Person.all.filter(other => ledger.vouches.has((person, other)))
  expect lines_of(client.get("/me/vouches"), "items", "member suspension")
    == vouched_for.map(other => ledger.as_other_end(other))
}

fn pass_days(edit people: People, edit ledger: Ledger, days: Int) {
  move_clock(day * days)
  for key in ledger.vouches.keys() { ledger.vouches[key] -= days }
  ledger.just_expired = ledger.vouches.keys().filter(key => ledger.vouches[key] <= 0)
  ledger.vouches.retain((_, days_left) => days_left > 0)
  for at in 0..ledger.incidents.size {
    days_left = ledger.incidents[at].days_left else continue
    ledger.incidents[at].days_left = days_left - days
    if days_left <= days { ledger.close(at + 1, "incident_closed") }
  }

  // Their sessions may have ended.
  for name in people.clients.keys() { people.clients[name] = log_in(name) }
}

// Takes the action in both, and expects the server to accept it just when it's valid.
fn act(edit people: People, edit ledger: Ledger, action: Action) {
  operator = people.named("op")
  ledger.just_expired.clear()
  match action {
    :vouch(sponsor, member) => {
      status = people.named(sponsor.name).put("/vouches/{member}", "").status()
      expect status
        == if ledger.is_suspended(sponsor) { 403 } else if sponsor == member { 409 } else { 200 }
      if status == 200 { ledger.vouches[(sponsor, member)] = 180 }
    }
    :withdraw(sponsor, member) => {
      status = people.named(sponsor.name).delete("/vouches/{member}").status()
      expect status == if ledger.vouches.swap_remove((sponsor, member)) is none { 404 } else { 204 }
    }
    :set_founder(person, is_on) => {
      expect operator.call(if is_on { "PUT" } else { "DELETE" }, "/founders/{person}", "").status()
        == 204
      if is_on != ledger.founders.has(person) {
        ledger.record.push("op founder_{if is_on { "named" } else { "retired" }} [{person}]")
      }

      if is_on { ledger.founders.add(person) } else { _ = ledger.founders.swap_remove(person) }
    }
    :set_suspended(person, true) => {
      reason = "reason{ledger.record.size}"
      people.suspend(person.name, reason)
      ledger.singly_suspended.add(person)
      ledger.record.push("op suspended [{person}] {reason}")
    }
    :set_suspended(person, false) => {
      people.reinstate(person.name)
      if ledger.is_suspended(person) { ledger.record.push("op reinstated [{person}]") }
      _ = ledger.singly_suspended.swap_remove(person)
      for edit incident in ledger.incidents { _ = incident.holds.swap_remove(person) }
    }
    :open_incident(one, other, term) => {
      open_in_both(people, edit ledger, Set.of([one, other]), term.map(steps => steps * 90))
    }
    :close_incident(id) => {
      exists = id <= ledger.incidents.size
      expect operator.delete("/incidents/{id}").status() == if exists { 204 } else { 404 }
      if exists { ledger.close(id, "op incident_closed") }
    }
    :pass_7_days => pass_days(edit people, edit ledger, 7)
    :pass_90_days => pass_days(edit people, edit ledger, 90)
    :pass_166_days => pass_days(edit people, edit ledger, 166)
    :crash => {
      kill()
      start([])
    }
  }
}

test "the server's levels, bottlenecks, vouches and notices agree with the model" (actions: Actions)
    with scenarios {
  set_time_limit(5m)
  with_server(() => {
    var people = community("", "ann bo cy dee", ""), told = List.filled(Person.all.size, 0)
    var ledger = Ledger {}

    // Dee begins with three chains, one of which is halfway to its expiry.
    opening: List<Action> = [
      :set_founder(:ann, true),
      :vouch(:ann, :bo),
      :pass_90_days,
      :vouch(:ann, :cy),
      :vouch(:ann, :dee),
      :vouch(:bo, :dee),
      :vouch(:cy, :dee),
    ]

    // The community as it was when each member last had a place in it.
    var known = List.filled(Person.all.size, ledger.as_model())
    for action in opening + actions {
      act(edit people, edit ledger, action)
      ledger.date_suspensions(people)
      wait(5s)

      // Incidents that are due together may close in either order.
      expect people.record().sorted() == ledger.record.sorted()
      for at, incident in ledger.incidents {
        expect people.holds(at + 1) == json.encode(names_of(incident.holds))
      }

      after = ledger.as_model()
      for at, person in Person.all {
        (client, is_suspended) = (people.named(person.name), ledger.is_suspended(person))
        level = ledger.level(person)
        support = client.get("/me")
        expect support.text_at("level") == level and people.level(person.name) == level
        expect support.json_at("narrows_to")
          == json.encode(after.bottlenecks(at).map(each => Person.all[each].name))
        if not is_suspended {
          if model.has_weakened(known[at], after, at) { told[at] += 1 }
          known[at] = after
        }

        expect notice_types(client).count(kind => kind == "support_weakened") == told[at]
        expect_same_vouches(client, ledger, person)
      }
    }
  })
}

// What each member should have been told of expiries, as "reader type sponsor member".
data Expiries {
  ever_supported: Set<Person> = Set(),
  warned: Set<(Person, Person, Person)> = Set(),  // Who was warned of which vouch's present term.
  told: List<Text> = [],
}

// Which ends of the vouch hear of its expiry.
fn Expiries.readers(self, sponsor: Person, member: Person) -> List<Person> {
  [sponsor, member].filter(reader => @ever_supported.has(reader) or @ever_supported.has(sponsor))
}

// Adds what the latest action should have brought.
fn Expiries.catch_up(edit self, ledger: Ledger) {
  supported = Person.all.filter(person => ledger.level(person) is not "newcomer" | "suspended")
  @ever_supported.extend(supported)
  for (sponsor, member) in ledger.just_expired {
    for reader in @readers(sponsor, member) {
      @told.push("{reader} vouch_expired {sponsor} {member}")
    }
  }

  for (sponsor, member), days_left in ledger.vouches {
    for reader in @readers(sponsor, member) {
      if days_left > 14 {
        _ = @warned.swap_remove((reader, sponsor, member))
      } else if not @warned.has((reader, sponsor, member)) {
        @warned.add((reader, sponsor, member))
        @told.push("{reader} vouch_expiring {sponsor} {member}")
      }
    }
  }
}

test "a member hears once of each expiry just if they or its sponsor ever had support" (
  actions: Actions,
) with scenarios {
  set_time_limit(5m)
  with_server(() => {
    var people = community("", "ann bo cy dee", ""), ledger = Ledger {}, expiries = Expiries {}

    // Nobody has support yet, and these vouches have just come due for their reminders.
    opening: List<Action> = [:vouch(:ann, :bo), :vouch(:bo, :cy), :vouch(:dee, :cy), :pass_166_days]
    for action in opening + actions {
      // If one jump of the date closed an incident and ended a vouch, either could come first.
      if action is :open_incident(_, _, some(_)) { continue }

      act(edit people, edit ledger, action)
      wait(5s)
      expiries.catch_up(ledger)
      told = Person.all.flat_map(person => {
        inbox = people.named(person.name).get("/me/notices?limit=100")
        lines = lines_of(inbox, "items", "type sponsor member")
        lines.filter(line => line.starts_with("vouch_expir")).map(line => "{person} {line}")
      })

      expect told.sorted() == expiries.told.sorted()
    }
  })
}
