// The levels that chains of vouches earn.
import server/scenarios
import ./helpers/communities { community }
import ./helpers/setup { log_in, with_server }

test "each independent chain raises a member's level, and the third unlocks hosting"
    with scenarios {
  with_server(() => {
    people = community("fay gus", "ann bo", "fay>ann")
    expect people.level("fay") == "founder" and people.level("bo") == "newcomer"
    for (sponsor, level) in [("ann", "vouched"), ("gus", "established"), ("fay", "trusted")] {
      expect not people.named("ann").get("/members/bo").contains("host_services")
      people.vouch(sponsor, "bo")
      expect people.level("bo") == level
    }

    support = people.named("bo").get("/me")
    expect support.contains("host_services") and support.int_at("chain_count") == 3
    expect support.json_at("chains") == `[["fay","bo"],["gus","bo"],["fay","ann","bo"]]`
    expect support.json_at("narrows_to") == "[]"

    people.withdraw("gus", "bo")
    expect people.level("bo") == "established"
    expect people.named("bo").get("/me").json_at("narrows_to") == `["fay"]`
    expect people.named("op").delete("/founders/fay").status() == 204
    expect people.level("bo") == "newcomer" and people.level("fay") == "newcomer"
  })
}

test "a ring can't promote itself, and one fooled member gives it one chain" with scenarios {
  with_server(() => {
    people = community("fay gus", "ann x y z", "fay>ann gus>ann x>y x>z y>x y>z z>x z>y x>fay")
    ring = ["x", "y", "z"]
    expect ring.all(name => people.level(name) == "newcomer")
    for name in ring { people.vouch("ann", name) }
    expect ring.all(name => people.level(name) == "vouched")
    expect people.named("z").get("/me").json_at("narrows_to") == `["ann"]`
  })
}

test "a sponsor's suspension lowers levels but keeps accounts, and can be undone" with scenarios {
  sponsor = each("fay", "ann")
  with_server(() => {
    people = community("fay", "ann bo cy", "fay>ann ann>bo bo>cy")
    before = people.named("cy").get("/me").body
    people.suspend(sponsor)
    expect people.level(sponsor) == "suspended"
    expect people.named(sponsor).get("/me").json_at("features") == "[]"
    expect people.level("bo") == "newcomer"
    expect log_in("cy").get("/me").json_at("features") == `["shell"]`

    people.reinstate(sponsor)
    expect people.named("cy").get("/me").body == before
  })
}
