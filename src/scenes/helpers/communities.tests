// Sets up a community on the server, and acts as the people in it.
import json
import server/scenarios { TestClient, start, wait }
import ./replies { lines_of, names_in, notice_types }
import ./setup { let_review_finish, log_in, sign_up }

// The operator and some members, all signed in.
pub data People { clients: Map<Text, TestClient> }

// The names are separated by spaces, and "ann>bo" is Ann's vouch for Bo.
pub fn community(founders: Str, others: Str, vouches: Str) -> People {
  var people = People { clients: Map.of_pairs([("op", log_in("op"))]) }
  for name in "{founders} {others}".words() { people.clients[name] = sign_up(name) }
  for name in founders.words() {
    expect people.named("op").put("/founders/{name}", "").status() == 204
  }

  for vouch in vouches.words() {
    (sponsor, member) = vouch.cut('>')
    people.vouch(sponsor, member else panic("a vouch has two names"))
  }

  let_review_finish()
  people
}

const ring_vouches = "r1>r2 r1>r3 r1>r4 r2>r1 r2>r3 r2>r4 r3>r1 r3>r2 r3>r4 r4>r1 r4>r2 r4>r3"

// A ring of four has fooled Ann, Bob and Cat, and is trusted. Dan is a bystander.
pub fn fooled_by_a_ring() -> People {
  vouches = "fay>ann fay>bob fay>cat ann>r1 bob>r2 cat>r3 ann>dan bob>dan {ring_vouches}"
  community("fay", "ann bob cat dan r1 r2 r3 r4", vouches)
}

pub fn People.named(self, name: Str) -> TestClient {
  @clients.get(name) else panic("no such person")
}

pub fn People.vouch(self, sponsor: Str, member: Str) {
  expect @named(sponsor).put("/vouches/{member}", "").status() == 200
}

pub fn People.withdraw(self, sponsor: Str, member: Str) {
  expect @named(sponsor).delete("/vouches/{member}").status() == 204
}

pub fn People.suspend(self, name: Str, reason: Str = "spam") {
  body = json.object().put("reason", reason).finish()
  expect @named("op").put("/suspensions/{name}", body).status() == 204
}

pub fn People.reinstate(self, name: Str) {
  expect @named("op").delete("/suspensions/{name}").status() == 204
}

pub fn incident_for(names: Str, reason: Str = "ring", until: Text? = none) -> Text {
  body = json.object().put("members", names_in(names)).put("reason", reason)
  if until is some(time) { body.put("until", time).finish() } else { body.finish() }
}

// Opens an incident for these members.
pub fn People.open(self, names: Str, reason: Str = "ring", until: Text? = none) {
  expect @named("op").post("/incidents", incident_for(names, reason, until)).status() == 201
}

pub fn People.close(self, id: Int) {
  expect @named("op").delete("/incidents/{id}").status() == 204
}

pub fn preview_for(names: Str) -> Text { json.object().put("members", names_in(names)).finish() }

pub fn People.preview(self, names: Str) -> List<Text> {
  reply = @named("op").post("/previews", preview_for(names))
  expect reply.status() == 200
  lines_of(reply, "changes", "name level new_level loses")
}

// Lists of names that are refused, each with its status. Bad input comes before an unknown name,
// and that before the caller's own.
pub fn bad_suspects() -> List<(Text, Int)> {
  strangers = List.filled_by(200, at => "x{at}").join(" ")
  [
    ("", 400),
    ("r1 r1", 400),
    ("op zed zed", 400),
    ("r1 {strangers}", 400),
    (strangers, 404),
    ("r1 zed", 404),
    ("op zed", 404),
    ("r1 R2", 404),
    ("x".repeat(60_000), 404),
    ("r1 op", 409),
  ]
}

pub fn People.level(self, name: Str) -> Text {
  @named("op").get("/members/{name}").text_at("level")
}

// Whom the incident still holds, as JSON.
pub fn People.holds(self, id: Int) -> Text { @named("op").get("/incidents/{id}").json_at("holds") }

// The record's entries, newest first.
pub fn People.record(self) -> List<Text> {
  lines_of(@named("op").get("/actions"), "items", "operator action members reason incident")
}

// How many notices of this type the member has.
pub fn People.told(self, name: Str, kind: Str) -> Int {
  notice_types(@named(name)).count(each => each == kind)
}

// Takes these steps while a review is saving a long line of members, one at a time.
pub fn People.during_a_review(self, steps: fn()) {
  var last = sign_up("head")
  for at in 0..250 {
    next = sign_up("line{at}")
    expect last.put("/vouches/line{at}", "").status() == 200
    last = next
  }

  start(["REVIEW_BATCH_SIZE=1"])
  scenarios.set_disk_fault(:slow(50ms))
  expect @named("op").put("/founders/head", "").status() == 204
  wait(1s)
  steps()
  expect not scenarios.stored_rows("summaries").any(row => row.key.contains("line249"))
  scenarios.set_disk_fault(:ok)
  wait(1m)
}
