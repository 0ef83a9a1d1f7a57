// The record of operators' actions.
import json
import server/scenarios { start }
import ./helpers/communities { community }
import ./helpers/replies { column, notice_types }
import ./helpers/setup {
  add_second_operator, bearer_of, let_review_finish, log_in, op_key, other_key, with_keys,
  with_server,
}

test "each request that changes something adds one entry to the record" with scenarios {
  with_keys(() => {
    people = community("", "ann", "")
    add_second_operator()
    requests = [
      (people.named("op"), "PUT", "/founders/ann", ""),
      (bearer_of(other_key), "PUT", "/suspensions/ann", `{"reason":"spam"}`),
      (bearer_of(op_key), "PUT", "/suspensions/ann", `{"reason":"mining"}`),
      (log_in("op2"), "DELETE", "/founders/ann", ""),
      (people.named("op"), "DELETE", "/suspensions/ann", ""),
    ]

    for (operator, method, path, body) in requests {
      expect people.named("ann").call(method, path, body).status() == 403
      expect operator.call(method, "{path}-2", body).status() == 404
      for _ in 0..2 { expect operator.call(method, path, body).status() == 204 }
    }

    expect people.named("op").get("/actions").is_time_near("items.0.at", 0s)
    scenarios.power_loss()
    start([])
    expect people.record() == [
      "op reinstated [ann]",
      "op2 founder_retired [ann]",
      "op suspended [ann] mining",
      "op2 suspended [ann] spam",
      "op founder_named [ann]",
    ]

    next = people.named("op").get("/actions?limit=4").text_at("next")
    expect column(people.named("op").get("/actions?from={next}"), "action") == ["founder_named"]
  })
}

test "a repeated suspension is only recorded if an incident has come between" with scenarios {
  with_server(() => {
    people = community("fay", "ann", "")
    ann = people.named("ann")
    people.suspend("ann")
    since = ann.get("/me").text_at("suspension.since")
    let_review_finish()
    people.open("ann")
    for _ in 0..2 {
      let_review_finish()
      people.suspend("ann")
    }

    expect ann.get("/me").json_at("suspension")
      == json.object().put("reason", "spam").put("since", since).finish()
    expect column(people.named("op").get("/actions"), "action").reversed()
      == ["founder_named", "suspended", "incident_opened", "suspended"]
    expect notice_types(ann) == ["member_suspended"]
  })
}
