// Previews of an incident.
import server/scenarios
import ./helpers/communities { bad_suspects, fooled_by_a_ring, preview_for }
import ./helpers/replies { names_in }
import ./helpers/setup { bearer_of, let_review_finish, op_key, with_keys }

test "a preview shows who would lose what, and changes nothing" with scenarios {
  with_keys(() => {
    people = fooled_by_a_ring()
    rows = scenarios.stored_rows()
    ring = names_in("r1 r2 r3 r4")
    expect people.preview("cat bob ann")
      == [
        "ann vouched suspended [shell,web_page]",
        "bob vouched suspended [shell,web_page]",
        "cat vouched suspended [shell,web_page]",
        "dan established newcomer [web_page,outbound_network]",
      ] + ring.map(name => "{name} trusted newcomer [web_page,outbound_network,host_services]")

    expect people.preview("r1 r2 r3") == [
      "r1 trusted suspended [shell,web_page,outbound_network,host_services]",
      "r2 trusted suspended [shell,web_page,outbound_network,host_services]",
      "r3 trusted suspended [shell,web_page,outbound_network,host_services]",
      "r4 trusted newcomer [web_page,outbound_network,host_services]",
    ]

    expect people.preview("ann")
      == ["ann vouched suspended [shell,web_page]", "dan established vouched [outbound_network]"]
        + ring.map(name => "{name} trusted established [host_services]")

    for operator in [people.named("op"), bearer_of(op_key)] {
      for (names, status) in bad_suspects() {
        expect operator.post("/previews", preview_for(names)).status() == status
      }

      expect operator.post("/previews", preview_for("op")).text_at("error") == "own_account"
    }

    let_review_finish()
    expect scenarios.stored_rows() == rows
  })
}
