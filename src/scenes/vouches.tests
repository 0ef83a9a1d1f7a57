// Giving, withdrawing and listing vouches.
import server/scenarios
import ./helpers/communities { community, fooled_by_a_ring, incident_for }
import ./helpers/replies { column, fields_at, notice_types, plain_vouch }
import ./helpers/routes { body_for, operator_routes, paths_of, public_routes }
import ./helpers/setup { bearer_of, let_review_finish, log_in, op_key, with_keys, with_server }

test "impossible vouches and other people's business are refused" with scenarios {
  with_server(() => {
    people = community("fay", "ann", "fay>ann")
    (fay, operator) = (people.named("fay"), people.named("op"))
    expect fay.put("/vouches/fay", "").text_at("error") == "own_account"
    expect fay.put("/vouches/nobody", "").status() == 404
    expect operator.delete("/vouches/ann").status() == 404
    expect fay.put("/founders/ann", "").status() == 403
    expect fay.get("/members/ann/support").status() == 403
    expect fay.get("/members/nobody").status() == 404
    expect operator.get("/members/ann/support").body == people.named("ann").get("/me").body
  })
}

test "a member vouches for at most 100 others, and a withdrawal makes room" with scenarios {
  with_server(() => {
    members = List.filled_by(100, at => "m{at}")
    people = community("fay", "late {members.join(" ")}", "")
    for name in members { people.vouch("fay", name) }
    fay = people.named("fay")
    expect fay.put("/vouches/late", "").status() == 409 and people.level("late") == "newcomer"
    people.vouch("fay", "m0")

    expect fay.get("/me/vouches").int_at("items.size") == 50
    for limit in [0, 101] { expect fay.get("/me/vouches?limit={limit}").status() == 400 }

    people.withdraw("fay", "m0")
    people.vouch("fay", "late")
    expect people.level("late") == "vouched"
  })
}

test "members and vouches are listed in pages" with scenarios {
  with_server(() => {
    people = community("fay", "ann bo", "fay>ann fay>bo bo>ann")
    ann = people.named("ann")
    first = ann.get("/members?limit=3")
    expect first.int_at("items.size") == 3 and first.text_at("items.0.level") == "established"
    rest = ann.get("/members?from={first.text_at("next")}")
    expect rest.body
      == `{"items":[{"name":"op","level":"newcomer","features":["shell"]}],"next":null}`

    sponsors = ann.get("/me/sponsors")
    expect sponsors.int_at("items.size") == 2 and sponsors.text_at("items.0.sponsor") == "bo"
    expect ann.get("/me/vouches").int_at("items.size") == 0
    expect people.named("bo").get("/me/vouches").json_at("items.0") == sponsors.json_at("items.0")
  })
}

test "an operator traces a member's vouches and sponsors, as that member sees them" with scenarios {
  with_keys(() => {
    people = fooled_by_a_ring()
    for operator in [people.named("op"), bearer_of(op_key)] {
      sponsors = operator.get("/members/r1/sponsors")
      expect column(sponsors, "sponsor") == ["ann", "r2", "r3", "r4"]
      expect sponsors.body == people.named("r1").get("/me/sponsors").body

      given = operator.get("/members/ann/vouches")
      expect column(given, "member") == ["dan", "r1"]
      expect given.body == people.named("ann").get("/me/vouches").body

      next = operator.get("/members/r1/sponsors?limit=3").text_at("next")
      expect column(operator.get("/members/r1/sponsors?from={next}"), "sponsor") == ["r4"]
      expect operator.get("/members/zed/vouches").status() == 404
      expect operator.get("/members/zed/sponsors").status() == 404
    }
  })
}

test "a vouch that's repeated under one idempotency key runs again, but an incident doesn't"
    with scenarios {
  with_server(() => {
    people = community("fay", "ann", "")
    people.suspend("ann")
    fay = people.named("fay").with_header("idempotency-key", "a")
    expect fields_at(fay.put("/vouches/ann", ""), "suspension") == "since"
    people.reinstate("ann")
    people.withdraw("fay", "ann")
    repeat = fay.put("/vouches/ann", "")
    expect repeat.status() == 200 and fields_at(repeat, "") == plain_vouch
    expect people.level("ann") == "vouched"

    operator = people.named("op").with_header("idempotency-key", "a")
    for _ in 0..2 {
      expect operator.post("/incidents", incident_for("ann")).int_at("id") == 1
    }

    expect operator.get("/incidents").int_at("items.size") == 1
  })
}

test "a withdrawal that's repeated under one idempotency key finds nothing" with scenarios {
  with_server(() => {
    people = community("fay", "ann", "fay>ann")
    fay = people.named("fay").with_header("idempotency-key", "a")
    for status in [204, 404] {
      expect fay.delete("/vouches/ann").status() == status
      let_review_finish()
    }

    expect notice_types(people.named("ann")) == ["vouch_withdrawn", "support_weakened"]
  })
}

// This finds each route by itself, so it also covers those that are added later.
test "no member's request is stored under its idempotency key, or refused for it" with scenarios {
  key: Text = each("a", "", "é", "k".repeat(5_000))
  with_server(() => {
    _ = community("", "ann bo", "")
    password = `{"old_password":"ann password","password":"ann password"}`
    var writes = Set<Text>()
    for (method, pattern) in scenarios.served_routes() {
      route = "{method} {pattern}"
      if public_routes.has(route) or operator_routes.has(route) { continue }
      body = if pattern == "/me/password" { password } else { body_for(route) }
      for path in paths_of(pattern, ["bo"]) {
        expect log_in("ann").put("/vouches/bo", "").status() == 200
        reply = log_in("ann").with_header("idempotency-key", key).call(method, path, body)
        if pattern == "/vouches/:name" or key == "a" { expect reply.status() is 200 | 204 }
        expect scenarios.stored_rows("kit_keys_used").is_empty()
        if method != "GET" { writes.add(route) }
      }
    }

    expect writes.size >= 4
    operator = log_in("op").with_header("idempotency-key", "a")
    expect operator.put("/founders/ann", "").status() == 204
    expect scenarios.stored_rows("kit_keys_used").size == 1
  })
}
