// Opening and closing incidents.
import json
import tasks
import server/scenarios { day, kill, move_clock, start, wait }
import ./helpers/communities { bad_suspects, community, fooled_by_a_ring, incident_for }
import ./helpers/replies { column, lines_of, names_in, notice_types, subjects_of }
import ./helpers/setup {
  add_second_operator, bearer_of, from_now, let_review_finish, op_key, other_key, sign_up,
  with_keys, with_server,
}

test "an incident suspends a whole ring, and closing it undoes that" with scenarios {
  with_server(() => {
    people = fooled_by_a_ring()
    (operator, ring) = (people.named("op"), names_in("r1 r2 r3 r4"))
    opened = operator.post("/incidents", incident_for("r4 r3 r2 r1"))
    expect opened.status() == 201 and opened.is_time_near("opened_at", 0s)
    expect opened.body
      == json.object()
        .put("id", 1)
        .put("operator", "op")
        .put("opened_at", opened.text_at("opened_at"))
        .put("reason", "ring")
        .put("members", ring)
        .put("holds", ring)
        .finish()

    expect operator.get("/incidents/1").body == opened.body
    let_review_finish()
    for name in ring {
      expect people.level(name) == "suspended" and people.told(name, "member_suspended") == 4
    }

    expect people.level("dan") == "established" and notice_types(people.named("dan")).is_empty()
    expect people.preview("r1").is_empty()
    for _ in 0..2 { people.close(1) }
    let_review_finish()
    for name in ring {
      expect people.level(name) == "trusted" and people.told(name, "member_reinstated") == 4
      expect people.told(name, "support_weakened") == 0
    }

    for _ in 0..2 {
      expect people.holds(1) == "[]"
      expect people.record() == [
        "op incident_closed [r1,r2,r3,r4] 1",
        "op incident_opened [r1,r2,r3,r4] ring 1",
        "op founder_named [fay]",
      ]

      kill()
      start([])
    }
  })
}

test "an incident that's refused changes nothing, and uses no id" with scenarios {
  with_keys(() => {
    people = fooled_by_a_ring()
    for operator in [people.named("op"), bearer_of(op_key)] {
      for (names, status) in bad_suspects() {
        expect operator.post("/incidents", incident_for(names)).status() == status
      }

      expect operator.post("/incidents", incident_for("op")).text_at("error") == "own_account"
      expect operator.post("/incidents", `{"members":["zed"]}`).status() == 400
      expect operator.post("/incidents", incident_for("r1", reason: "")).status() == 400
      for until in [from_now(-1h), from_now(0s), "tomorrow", "2030-01-01", ""] {
        for names in ["r1", "zed", "op"] {
          expect operator.post("/incidents", incident_for(names, until: until)).status() == 400
        }
      }

      for id in ["1", "0", "-1", "first"] {
        expect operator.get("/incidents/{id}").status() == 404
        expect operator.delete("/incidents/{id}").status() == 404
      }
    }

    expect people.level("r1") == "trusted" and people.record() == ["op founder_named [fay]"]
    expect people.named("op").post("/incidents", incident_for("r1")).int_at("id") == 1
  })
}

test "a member stays suspended while anything holds them" with scenarios {
  with_server(() => {
    people = fooled_by_a_ring()
    (operator, r1) = (people.named("op"), people.named("r1"))
    people.suspend("r1")
    single = r1.get("/me").json_at("suspension")
    wait(1m)
    people.open("r1 r2")
    people.open("r2 r3", "mining")
    expect r1.get("/me").json_at("suspension") == single.replace("spam", "ring")
    expect column(operator.get("/incidents"), "reason") == ["mining", "ring"]
    next = operator.get("/incidents?limit=1").text_at("next")
    expect column(operator.get("/incidents?from={next}"), "reason") == ["ring"]

    listed = operator.get("/suspensions")
    expect column(listed, "name") == ["r1", "r2", "r3"]
    expect column(listed, "suspension.reason") == ["ring", "mining", "mining"]
    expect List.filled_by(3, at => listed.json_at("items.{at}.incidents"))
      == ["[1]", "[1,2]", "[2]"]
    rest = operator.get("/suspensions?limit=2").text_at("next")
    expect column(operator.get("/suspensions?from={rest}"), "name") == ["r3"]

    let_review_finish()
    inboxes = scenarios.stored_rows("notices")
    people.close(1)
    let_review_finish()
    expect not inboxes.is_empty() and scenarios.stored_rows("notices") == inboxes
    expect ["r1", "r2", "r3"].all(name => people.level(name) == "suspended")
    expect r1.get("/me").json_at("suspension") == single

    people.reinstate("r2")
    expect people.level("r2") == "vouched" and people.holds(2) == `["r3"]`
    expect operator.get("/incidents/2").json_at("members") == `["r2","r3"]`

    // A closing names just those who were still held, and one that frees nobody isn't recorded.
    people.close(2)
    expect people.record()[0] == "op incident_closed [r3] 2"
    people.open("r4")
    people.reinstate("r4")
    people.close(3)
    expect people.record()[0] == "op reinstated [r4]"
  })
}

test "an incident closes at its time, or at the next start, and never early" with scenarios {
  is_also_single = each(false, true)
  with_server(() => {
    people = fooled_by_a_ring()
    (dan, later) = (people.named("dan"), from_now(day * 14))
    if is_also_single { people.suspend("dan") }
    people.open("ann dan", until: from_now(day * 7))
    people.open("dan", until: later)
    expect people.named("op").get("/incidents/2").text_at("until") == later
    shown = json.parse(dan.get("/me").json_at("suspension"))
    expect shown.at("until").opt_text() == if is_also_single { none } else { some(later) }

    move_clock(day * 7 - 10s)
    wait(9s)
    expect people.level("ann") == "suspended"
    wait(5s)
    expect people.level("ann") == "vouched" and people.level("dan") == "suspended"

    move_clock(day * 6)
    kill()
    move_clock(day * 2)
    start([])
    wait(5s)
    expect people.level("dan") == if is_also_single { "suspended" } else { "established" }
    expect subjects_of(dan, "member_reinstated")
      == names_in(if is_also_single { "ann" } else { "ann dan" })
    expect people.record()[..2] == ["incident_closed [dan] 2", "incident_closed [ann,dan] 1"]
  })
}

test "an `until` may be finer than a millisecond, in another zone or far away" with scenarios {
  with_server(() => {
    people = community("", "ann bo", "")
    people.open("ann", until: "9999-12-31T23:59:59.999Z")
    people.open("ann", until: "2030-01-01T01:00:00+01:00")
    people.open("ann bo", until: from_now(1s).replace("Z", "500Z"))
    expect people.named("op").get("/incidents/2").text_at("until") == "2030-01-01T00:00:00.000Z"
    expect people.named("ann").get("/me").text_at("suspension.until") == "9999-12-31T23:59:59.999Z"
    wait(5s)
    expect people.level("ann") == "suspended" and people.level("bo") == "newcomer"

    // In UTC this is in the year 10000.
    people.open("bo", until: "9999-12-31T23:59:59-01:00")
    start([])
    expect people.named("bo").get("/me").text_at("suspension.until")
      == "+010000-01-01T00:59:59.000Z"
  })
}

test "the time of an incident that's already closed ends nothing and isn't recorded"
    with scenarios {
  with_server(() => {
    people = community("", "ann bo", "")
    for name in ["ann", "bo"] { people.open(name, until: from_now(10s)) }
    people.close(1)
    people.reinstate("bo")
    people.open("ann bo")
    before = people.record()
    wait(20s)
    expect people.record() == before and people.holds(3) == `["ann","bo"]`
  })
}

test "whatever fails, an incident is whole and recorded, and each of its notices comes once"
    with scenarios {
  set_time_limit(5m)
  is_closing = each(false, true)
  with_server(() => {
    // The last of these is left for a second batch.
    ring = List.filled_by(11, at => "r{at.zero_pad(2)}")
    people = community("r10", "ann {ring[..10].join(" ")}", "r00>ann r10>ann")
    operator = people.named("op")
    if is_closing { people.open(ring.join(" "), until: from_now(3s)) }
    let_review_finish()
    is_answered = simulate(() => {
      is_open =
        is_closing or operator.post("/incidents", incident_for(ring.join(" "))).end is :status(201)
      let_review_finish()
      is_open
    })

    wait(2m)
    is_saved = operator.get("/incidents/1").status() == 200
    expect is_saved or not is_answered
    expect column(operator.get("/suspensions"), "name")
      == if is_saved and not is_closing { ring } else { [] }

    entries = [
      "incident_closed [{ring.join(",")}] 1",
      "op incident_opened [{ring.join(",")}] ring 1",
      "op founder_named [r10]",
    ]

    expect people.record() == entries.last_items(1 + Int(is_saved) + Int(is_closing))
    (ann, sponsors) = (people.named("ann"), names_in("r00 r10"))
    expect subjects_of(ann, "member_suspended") == if is_saved { sponsors } else { [] }
    expect subjects_of(ann, "member_reinstated") == if is_closing { sponsors } else { [] }
    expect people.told("ann", "support_weakened") == Int(is_saved)
    if is_saved { expect notice_types(ann)[2] == "support_weakened" }
  })
}

test "when two operators open incidents for each other at once, just one is opened" with scenarios {
  set_time_limit(5m)
  with_keys(() => {
    _ = sign_up("ann")
    add_second_operator()
    requests = [(bearer_of(op_key), "ann op2"), (bearer_of(other_key), "ann op")]
    statuses = simulate(only: [], () => tasks.map(requests, ((operator, names)) => {
      operator.post("/incidents", incident_for(names)).status()
    }))

    expect statuses.sorted() == [201, 403]
    expect scenarios.stored_rows("incidents").size == 1
      and scenarios.stored_rows("record").size == 1
  })
}

test "an incident that's closed twice at once, as another opens, frees only its own"
    with scenarios {
  set_time_limit(5m)
  with_server(() => {
    people = community("", "ann bo cy", "")
    people.open("ann bo")
    simulate(only: [], () => {
      _ = tasks.map_index(3, at => if at == 0 { people.open("bo cy") } else { people.close(1) })
    })

    expect lines_of(people.named("op").get("/suspensions"), "items", "name incidents")
      == ["bo [2]", "cy [2]"]
    expect people.record().count(entry => entry == "op incident_closed [ann,bo] 1") == 1
    expect people.record().size == 3
  })
}
