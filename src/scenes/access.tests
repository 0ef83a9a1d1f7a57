// Who is refused, and what one caller can't learn of another.
import json
import server/access_test { Customer }
import server/request_search
import server/scenarios { TestClient, anonymous }
import server/two_worlds
import ./helpers/communities { community, fooled_by_a_ring, incident_for }
import ./helpers/replies { names_in }
import ./helpers/routes { abuse_routes, body_for, paths_of }
import ./helpers/setup {
  add_second_operator, bearer_of, computer_key, let_review_finish, log_in, op_key, other_key,
  password_of, with_keys, with_server,
}

// This finds each route by itself, so it also covers those that are added later.
test "every route that refuses a member also refuses a suspended operator" with scenarios {
  with_server(() => {
    people = community("fay", "ann bo", "fay>ann")
    add_second_operator()
    expect log_in("op2").put("/suspensions/op", `{"reason":"stolen"}`).status() == 204

    var refusals = 0
    for (method, pattern) in scenarios.served_routes() {
      if pattern == "/logout" { continue }
      for path in paths_of(pattern, ["fay", "ann"]) {
        if people.named("bo").call(method, path, "").status() != 403 { continue }
        expect people.named("op").call(method, path, "").text_at("error") == "suspended"
        refusals += 1
      }
    }

    expect refusals >= 10
  })
}

// Expects 403 from each of `abuse_routes`, and returns the errors' codes.
fn refusals_of(client: TestClient) -> Set<Text> {
  var codes = Set<Text>()
  for (method, pattern) in scenarios.served_routes() {
    route = "{method} {pattern}"
    if not abuse_routes.has(route) { continue }
    for path in scenarios.fill_in_path(pattern, ["dan", "fay", "op", "1", "9"]) {
      for body in ["", body_for(route)] {
        reply = client.call(method, path, body)
        expect reply.status() == 403
        codes.add(reply.text_at("error"))
      }
    }
  }

  codes
}

test "members and the computer are refused, whether or not what they ask for exists"
    with scenarios {
  with_keys(() => {
    people = fooled_by_a_ring()
    people.open("r1")
    for client in [people.named("dan"), people.named("fay"), bearer_of(computer_key)] {
      expect not refusals_of(client).is_empty()
    }
  })
}

test "an incident takes away a founder's and an operator's powers, as any suspension does"
    with scenarios {
  with_keys(() => {
    people = fooled_by_a_ring()
    add_second_operator()
    second = bearer_of(other_key)
    before = second.get("/members").body
    expect second.post("/incidents", incident_for("op fay")).text_at("operator") == "op2"
    expect second.get("/actions").text_at("items.0.operator") == "op2"

    let_review_finish()
    for name in names_in("ann bob cat dan r1 r2 r3 r4") {
      expect people.level(name) == "newcomer" and people.told(name, "support_weakened") == 1
    }

    for client in [people.named("op"), bearer_of(op_key)] {
      expect refusals_of(client).keys() == ["suspended"]
    }

    expect second.delete("/incidents/1").status() == 204
    expect people.level("fay") == "founder" and second.get("/members").body == before
  })
}

test "the computer can't tell who vouches for Ann, or why Bo is suspended" with scenarios {
  set_time_limit(5m)
  two_worlds.run(with_keys, worlds => {
    people = community("fay gus", "ann bo", "")
    _ = worlds.secretly_either(
      owner: people.named("op"),
      outsiders: [bearer_of(computer_key)],
      () => {
        people.vouch("fay", "ann")
        people.named("op").put("/suspensions/bo", `{"reason":"spam"}`)
      },
      () => {
        people.vouch("gus", "ann")
        people.named("op").put("/suspensions/bo", `{"reason":"mined coins all night"}`)
      },
    )

    let_review_finish()
    worlds.also_get(["/members/ann", "/members/ann/support", "/members/bo/support"])
  })
}

test "another member can't tell that Ann has a notice" with scenarios {
  set_time_limit(5m)
  two_worlds.run(with_server, worlds => {
    people = community("fay", "ann bo cy", "fay>ann fay>bo cy>bo")
    outsiders = [people.named("bo"), people.named("fay"), people.named("op"), anonymous()]
    _ = worlds.secretly(people.named("ann"), outsiders, () => {
      people.vouch("cy", "ann")
      people.withdraw("cy", "ann")
      people.named("cy").put("/vouches/ann", "")
    })

    // This tells Bo just after Ann, in the same change, so the id of his notice might count hers.
    people.suspend("cy")
    people.withdraw("cy", "bo")

    // An operator may trace Cy's vouches, so neither world ends with one for Ann.
    _ = worlds.secretly(people.named("ann"), outsiders, () => {
      people.named("cy").delete("/vouches/ann")
    })

    let_review_finish()
    worlds.also_get(["/me/notices?limit=1"])
  })
}

test "another member can't tell why Ann is suspended" with scenarios {
  set_time_limit(5m)
  two_worlds.run(with_server, worlds => {
    people = community("fay", "ann bo", "fay>ann ann>bo")
    _ = worlds.secretly_either(
      owner: people.named("ann"),
      outsiders: [people.named("bo"), people.named("fay"), anonymous()],
      () => people.named("op").put("/suspensions/ann", `{"reason":"spam"}`),
      () => people.named("op").put("/suspensions/ann", `{"reason":"mined coins all night"}`),
    )

    let_review_finish()
  })
}

// A member who has a sponsor, a vouch and some notices. The next two tests find each route by
// themselves.
fn set_up_customer(name: Str) -> Customer {
  friend = "{name}-friend"
  people = community(friend, name, "{friend}>{name} {name}>{friend}")
  people.withdraw(name, friend)
  people.vouch(name, friend)
  people.suspend(friend)
  people.reinstate(friend)
  incident = people.named("op").post("/incidents", incident_for("{name} {friend}"))
  people.close(incident.int_at("id"))

  password = password_of(name)
  change = json.object().put("old_password", password).put("password", password).finish()
  expect people.named(name).put("/me/password", change).status() == 200

  spare = log_in(name)
  Customer {
    people: [log_in(name)],
    leavers: [(spare, spare.new_request("POST", "/logout", ""))],
    staff: [people.named("op")],
    staff_only: [
      "/founders/*",
      "/suspensions/*",
      "/previews",
      "/incidents/*",
      "/actions",
      "/members/:name/vouches",
      "/members/:name/sponsors",
    ],
  }
}

test "each route keeps members apart" with scenarios {
  set_time_limit(5m)

  // Any member may see another's level, and vouch for them.
  access_test.run(with_server, set_up_customer, [
    :shared_reply("GET /members"),
    :shared_input("GET /members/:name", "name"),
    :shared_input("PUT /vouches/:name", "name"),
  ])
}

test "no sequence of requests breaks a rule" (seed: request_search.Seed) with scenarios {
  request_search.run(with_server, seed, set_up_customer)
}
