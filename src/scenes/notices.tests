// Who is told of a withdrawal, a suspension or a weakening of their support.
import tasks
import server/scenarios { day, kill, move_clock, start, wait }
import ./helpers/communities { People, community }
import ./helpers/replies { lines_of, notice_types }
import ./helpers/setup { let_review_finish, log_in, with_server, with_settings }

test "a member is told once of each thing that happens to a sponsor's vouch" with scenarios {
  with_server(() => {
    people = community("", "ann bo cy", "ann>bo")
    for _ in 0..2 { people.suspend("ann") }
    for _ in 0..2 { people.reinstate("ann") }
    people.withdraw("ann", "bo")

    expect notice_types(people.named("ann")) == ["member_suspended", "member_reinstated"]
    expect notice_types(people.named("bo"))
      == ["member_suspended", "member_reinstated", "vouch_withdrawn"]
    expect notice_types(people.named("cy")).is_empty()
    inbox = people.named("bo").get("/me/notices")
    expect inbox.text_at("items.0.sponsor") == "ann" and inbox.text_at("items.2.member") == "ann"
    expect not inbox.contains("spam")
  })
}

// Dee is two vouches downstream of Bo, and has one chain through Ann and one through him.
fn two_branches() -> People {
  community("fay gus", "ann bo cy dee", "fay>ann gus>ann gus>bo bo>cy cy>dee ann>dee")
}

test "a loss upstream brings notice of where support now narrows" with scenarios {
  (actor, method, path, loss) = each(
    ("op", "PUT", "/suspensions/bo", `{"type":"member_suspended","member":"bo"}`),
    ("gus", "DELETE", "/vouches/bo", `{"type":"vouch_withdrawn","sponsor":"gus","member":"bo"}`),
  )

  with_server(() => {
    people = two_branches()
    body = if method == "PUT" { `{"reason":"spam"}` } else { "" }
    expect people.named(actor).call(method, path, body).status() == 204
    let_review_finish()

    expect notice_types(people.named("dee")) == ["support_weakened"]
    inbox = people.named("dee").get("/me/notices")
    expect inbox.text_at("items.0.previous_level") == "established"
    expect inbox.text_at("items.0.level") == "vouched"
    expect inbox.json_at("items.0.narrows_to") == `["ann"]`
    expect inbox.json_at("items.0.nearest_loss") == loss
    expect people.named("cy").get("/me/notices").text_at("items.0.level") == "newcomer"
    expect notice_types(people.named("ann")).is_empty()
  })
}

test "losing a fourth chain brings no notice, but losing a third does" with scenarios {
  with_server(() => {
    people = community("fay", "a b c vic", "fay>a fay>b fay>c fay>vic a>vic b>vic c>vic")
    vic = people.named("vic")
    expect vic.get("/me").int_at("chain_count") == 4
    people.withdraw("fay", "a")
    let_review_finish()
    expect vic.get("/me").int_at("chain_count") == 3 and notice_types(vic).is_empty()

    people.withdraw("fay", "b")
    let_review_finish()
    inbox = vic.get("/me/notices")
    expect lines_of(inbox, "items", "type previous_level level narrows_to")
      == ["support_weakened trusted established [fay]"]
    expect inbox.json_at("items.0.nearest_loss")
      == `{"type":"vouch_withdrawn","sponsor":"fay","member":"b"}`
  })
}

test "a member whose support weakened during their suspension is told when it ends" with scenarios {
  with_server(() => {
    people = two_branches()
    people.suspend("dee")
    let_review_finish()
    people.withdraw("gus", "bo")
    let_review_finish()
    people.reinstate("dee")
    let_review_finish()

    expect notice_types(people.named("dee"))
      == ["member_suspended", "member_reinstated", "support_weakened"]
    inbox = people.named("dee").get("/me/notices")
    expect inbox.text_at("items.0.previous_level") == "established"
    expect inbox.text_at("items.0.level") == "vouched"
    expect inbox.json_at("items.0.narrows_to") == `["ann"]`
  })
}

test "a founder's retirement is announced once, and weakens those downstream" with scenarios {
  with_server(() => {
    people = two_branches()
    for name in ["gus", "gus", "cy"] {
      expect people.named("op").delete("/founders/{name}").status() == 204
    }

    let_review_finish()
    for name in ["gus", "ann", "bo"] {
      expect notice_types(people.named(name)) == ["founder_retired", "support_weakened"]
      expect people.named(name).get("/me/notices").text_at("items.1.member") == "gus"
    }

    for name in ["cy", "dee"] {
      expect notice_types(people.named(name)) == ["support_weakened"]
    }

    expect notice_types(people.named("fay")).is_empty()
    inbox = people.named("dee").get("/me/notices")
    expect inbox.json_at("items.0.narrows_to") == `["ann","fay"]`
    expect inbox.json_at("items.0.nearest_loss") == `{"type":"founder_retired","member":"gus"}`
  })
}

test "an expiry upstream brings notice, even if the server was down when it came" with scenarios {
  is_down = each(false, true)
  with_server(() => {
    _ = two_branches()
    move_clock(day * 100)
    renewals = [("fay", "ann"), ("gus", "ann"), ("bo", "cy"), ("cy", "dee"), ("ann", "dee")]
    for (sponsor, member) in renewals {
      expect log_in(sponsor).put("/vouches/{member}", "").status() == 200
    }

    move_clock(day * 80 - 1m)
    wait(10s)
    expect notice_types(log_in("dee")).is_empty()
    if is_down { kill() }
    wait(1m)
    if is_down { start([]) }
    wait(10s)

    dee = log_in("dee")
    expect notice_types(dee) == ["support_weakened"] and notice_types(log_in("ann")).is_empty()
    inbox = dee.get("/me/notices")
    expect inbox.text_at("items.0.previous_level") == "established"
    expect inbox.text_at("items.0.level") == "vouched"
    expect inbox.json_at("items.0.narrows_to") == `["ann"]`
    expect inbox.json_at("items.0.nearest_loss")
      == `{"type":"vouch_expired","sponsor":"gus","member":"bo"}`
  })
}

test "whatever fails, a suspension that was saved brings each notice exactly once" with scenarios {
  set_time_limit(5m)
  with_server(() => {
    people = community("fay", "ann bo", "fay>ann ann>bo")
    reply = simulate(() => {
      sent = people.named("op").put("/suspensions/fay", `{"reason":"spam"}`)
      let_review_finish()
      sent
    })

    if reply.end is :status(204) { expect people.level("bo") == "newcomer" }
    if people.level("fay") != "suspended" { people.suspend("fay") }
    wait(1m)
    expect notice_types(people.named("ann")) == ["member_suspended", "support_weakened"]
    expect notice_types(people.named("bo")) == ["support_weakened"]
  })
}

test "a review that's cut off between batches still tells each member once, and why"
    with scenarios {
  set_time_limit(5m)
  with_settings(["REVIEW_BATCH_SIZE=1"], () => {
    people = community("fay", "ann bo", "fay>ann ann>bo")
    simulate(only: [:crash, :power_loss], () => {
      _ = people.named("op").put("/suspensions/fay", `{"reason":"spam"}`)
      let_review_finish()
    })

    people.suspend("fay")  // in case that request was the one to be cut off
    wait(1m)
    expect notice_types(people.named("ann")) == ["member_suspended", "support_weakened"]
    expect notice_types(people.named("bo")) == ["support_weakened"]
    for name in ["ann", "bo"] {
      expect people.named(name).get("/me/notices").json_at("items.0.nearest_loss")
        == `{"type":"member_suspended","member":"fay"}`
    }
  })
}

test "when several sponsors act at once, the last notice has the final level" with scenarios {
  set_time_limit(5m)
  with_server(() => {
    people = community("fay gus hal", "ann", "fay>ann gus>ann hal>ann")
    simulate(only: [], () => {
      _ = tasks.map_index(2, at => if at == 0 {
        people.withdraw("fay", "ann")
      } else {
        people.suspend("gus")
      })

      let_review_finish()
    })

    let_review_finish()
    inbox = people.named("ann").get("/me/notices")
    expect inbox.text_at("items.0.level") == "vouched"
    expect inbox.json_at("items.0.narrows_to") == `["hal"]`
  })
}
