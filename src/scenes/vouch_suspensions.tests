// The suspension that's shown beside a vouch whose other end is suspended.
import json
import tasks
import server/scenarios { TestClient, day, move_clock, wait }
import ./helpers/communities { People, community }
import ./helpers/replies { column, fields_at, lines_of, plain_vouch }
import ./helpers/setup {
  add_second_operator, bearer_of, from_now, op_key, other_key, sign_up, with_keys, with_server,
}

fn around_ann() -> People { community("fay", "ann bob", "fay>ann op>ann ann>bob ann>op") }

// The suspension beside the only vouch in a list.
fn only_suspension(client: TestClient, path: Str) -> Text {
  page = client.get(path)
  expect page.int_at("items.size") == 1
  page.json_at("items.0.suspension")
}

test "with nobody suspended, a vouch has just its two names and its expiry" with scenarios {
  with_server(() => {
    people = around_ann()
    for (reader, path) in [("ann", "/me"), ("op", "/members/ann")] {
      for list in ["sponsors", "vouches"] {
        page = people.named(reader).get("{path}/{list}")
        for at in 0..2 { expect fields_at(page, "items.{at}") == plain_vouch }
      }
    }

    expect fields_at(people.named("fay").put("/vouches/ann", ""), "") == plain_vouch
  })
}

test "an operator sees a suspension beside each vouch that it stops" with scenarios {
  with_keys(() => {
    people = around_ann()
    people.suspend("ann")
    login = people.named("op")
    since = login.get("/suspensions").text_at("items.0.suspension.since")
    expected = json.object().put("reason", "spam").put("since", since).finish()
    for operator in [login, bearer_of(op_key)] {
      expect column(operator.get("/members/bob/sponsors"), "sponsor") == ["ann"]
      expect only_suspension(operator, "/members/bob/sponsors") == expected
      expect only_suspension(operator, "/members/fay/vouches") == expected
    }

    for path in ["/me/sponsors", "/me/vouches"] { expect only_suspension(login, path) == expected }
  })
}

test "a member sees since and until when the other end is suspended, but not why" with scenarios {
  with_server(() => {
    people = around_ann()
    until = from_now(day * 7)
    people.open("ann", until: until)
    since = people.named("op").get("/incidents/1").text_at("opened_at")
    expected = json.object().put("since", since).put("until", until).finish()
    fay = people.named("fay")
    expect only_suspension(people.named("bob"), "/me/sponsors") == expected
    expect only_suspension(fay, "/me/vouches") == expected
    expect fay.put("/vouches/ann", "").json_at("suspension") == expected

    // A stranger learns no more by vouching for her.
    expect sign_up("nosy").put("/vouches/ann", "").json_at("suspension") == expected
    people.withdraw("fay", "ann")
  })
}

test "a suspended operator isn't shown why the other end is suspended" with scenarios {
  with_keys(() => {
    people = around_ann()
    people.suspend("ann")
    add_second_operator()
    expect bearer_of(other_key).put("/suspensions/op", `{"reason":"stolen"}`).status() == 204
    for path in ["/me/sponsors", "/me/vouches"] {
      expect fields_at(people.named("op").get(path), "items.0.suspension") == "since"
    }
  })
}

test "a member's own suspension isn't shown beside their vouches" with scenarios {
  with_server(() => {
    people = around_ann()
    people.suspend("ann")
    for (reader, path) in [("ann", "/me"), ("op", "/members/ann")] {
      client = people.named(reader)
      (sponsors, given) = (client.get("{path}/sponsors"), client.get("{path}/vouches"))
      expect lines_of(sponsors, "items", "sponsor suspension") == ["fay", "op"]
      expect lines_of(given, "items", "member suspension") == ["bob", "op"]
    }
  })
}

test "a vouch's suspension changes and goes with the incidents that hold its sponsor"
    with scenarios {
  with_server(() => {
    people = around_ann()
    (operator, until) = (people.named("op"), from_now(day * 14))
    people.open("ann", "ring", until)
    wait(1m)
    people.open("ann", "mining", from_now(day * 7))
    since = operator.get("/incidents/1").text_at("opened_at")
    shown = only_suspension(operator, "/members/bob/sponsors")
    expect shown
      == json.object().put("reason", "mining").put("since", since).put("until", until).finish()

    people.close(2)
    expect only_suspension(operator, "/members/bob/sponsors") == shown.replace("mining", "ring")
    move_clock(day * 14 - 1m)
    wait(5s)
    expect fields_at(operator.get("/members/bob/sponsors"), "items.0") == plain_vouch
    expect fields_at(people.named("bob").get("/me/sponsors"), "items.0") == plain_vouch
  })
}

test "a renewal promises no end while a single suspension holds its member" with scenarios {
  with_server(() => {
    people = around_ann()
    operator = people.named("op")
    people.open("ann", until: from_now(day * 7))
    wait(1h)
    people.suspend("ann")
    renewal = operator.put("/vouches/ann", "")
    expect renewal.status() == 200 and renewal.is_time_near("expires_at", day * 180)
    since = operator.get("/incidents/1").text_at("opened_at")
    expect renewal.json_at("suspension")
      == json.object().put("reason", "spam").put("since", since).finish()
  })
}

test "a reinstatement at once puts the lists back as they were" with scenarios {
  with_server(() => {
    people = around_ann()
    (bob, fay) = (people.named("bob"), people.named("fay"))
    before = (bob.get("/me/sponsors").body, fay.get("/me/vouches").body)
    people.suspend("ann")
    people.reinstate("ann")
    expect (bob.get("/me/sponsors").body, fay.get("/me/vouches").body) == before
    expect people.level("bob") == "vouched"
  })
}

test "a list that's read as an incident opens shows all of its suspensions or none" with scenarios {
  set_time_limit(5m)
  with_server(() => {
    people = community("", "ann bo cy", "ann>cy bo>cy cy>ann")
    cy = people.named("cy")
    simulate(only: [], () => {
      _ = tasks.map_index(3, at => match at {
        0 => people.open("ann bo")
        1 => people.vouch("cy", "ann")
        else => {
          shown = lines_of(cy.get("/me/sponsors"), "items", "suspension")
          expect shown.size == 2 and shown[0] == shown[1]
        }
      })
    })

    expect column(cy.get("/me/sponsors"), "suspension.since")
      == column(people.named("op").get("/suspensions"), "suspension.since")
  })
}
