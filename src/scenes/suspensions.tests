// Single suspensions, and what a suspended member or operator may still do.
import json
import tasks
import server/scenarios
import ./helpers/communities { community }
import ./helpers/setup { add_second_operator, log_in, sign_up, with_server }

test "a suspended member sees why, and can withdraw a vouch but not give one" with scenarios {
  with_server(() => {
    people = community("fay", "ann bo", "fay>ann ann>bo")
    people.suspend("ann")
    ann = log_in("ann")
    expect ann.get("/me").text_at("suspension.reason") == "spam"
    expect not people.named("bo").get("/members/ann").contains("spam")
    expect ann.put("/vouches/bo", "").text_at("error") == "suspended"
    expect ann.delete("/suspensions/ann").status() == 403
    people.withdraw("ann", "bo")
  })
}

test "a reason may have 1,000 bytes, however few characters that is" with scenarios {
  with_server(() => {
    people = community("fay", "ann", "")
    too_long = json.object().put("reason", "é".repeat(501)).finish()
    expect people.named("op").put("/suspensions/ann", too_long).status() == 400
    expect people.level("ann") == "newcomer"
    people.suspend("ann", "é".repeat(500))
    expect people.named("ann").get("/me").text_at("suspension.reason") == "é".repeat(500)
  })
}

test "a suspended member who is named a founder begins no chains until they're reinstated"
    with scenarios {
  with_server(() => {
    people = community("fay", "ann bob", "ann>bob")
    people.suspend("ann")
    expect people.named("op").put("/founders/ann", "").status() == 204
    expect people.level("ann") == "suspended" and people.level("bob") == "newcomer"
    people.reinstate("ann")
    expect people.level("ann") == "founder" and people.level("bob") == "vouched"
  })
}

test "a new operator can take away an old one's powers" with scenarios {
  with_server(() => {
    (first, _) = (log_in("op"), sign_up("ann"))
    expect first.put("/suspensions/op", `{"reason":"oops"}`).text_at("error") == "own_account"
    add_second_operator()
    expect log_in("op2").put("/suspensions/op", `{"reason":"stolen"}`).status() == 204
    expect first.delete("/suspensions/op").status() == 403
    expect first.put("/suspensions/op2", `{"reason":"revenge"}`).status() == 403
    expect first.put("/founders/ann", "").status() == 403
    expect first.get("/members/ann/support").status() == 403
  })
}

test "when two operators suspend each other at once, one of them keeps their powers"
    with scenarios {
  set_time_limit(5m)
  with_server(() => {
    add_second_operator()
    requests = [(log_in("op"), "/suspensions/op2"), (log_in("op2"), "/suspensions/op")]
    statuses = simulate(only: [], () => tasks.map(requests, ((operator, path)) => {
      operator.put(path, `{"reason":"stolen"}`).status()
    }))

    expect statuses.sorted() == [204, 403]
  })
}
