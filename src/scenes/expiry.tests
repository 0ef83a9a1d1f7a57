// A vouch's expiry, and who is warned of it.
import server/scenarios { day, move_clock, wait }
import ./helpers/communities { People, community }
import ./helpers/replies { notice_types, subjects_of }
import ./helpers/setup { let_review_finish, log_in, with_server }

test "a vouch expires after 180 days unless it's renewed" with scenarios {
  with_server(() => {
    _ = community("fay", "ann bo", "fay>ann fay>bo")
    move_clock(day * 180 - 1m)
    expect log_in("bo").get("/me").text_at("level") == "vouched"
    expect log_in("fay").put("/vouches/ann", "").is_time_near("expires_at", day * 180)
    move_clock(1m)
    expect log_in("bo").get("/me").text_at("level") == "newcomer"
    expect log_in("ann").get("/me").int_at("chain_count") == 1
  })
}

test "both sides are warned before each expiry, and told when it comes" with scenarios {
  with_server(() => {
    _ = community("ann bo", "", "ann>bo")
    move_clock(day * 166 - 1m)
    wait(10s)
    expect notice_types(log_in("bo")).is_empty()
    wait(1m)
    expect notice_types(log_in("bo")) == ["vouch_expiring"]

    expect log_in("ann").put("/vouches/bo", "").status() == 200
    for days in [166, 14] {
      move_clock(day * days)
      wait(10s)
    }

    for name in ["ann", "bo"] {
      expect notice_types(log_in(name)) == ["vouch_expiring", "vouch_expiring", "vouch_expired"]
    }

    expect log_in("ann").get("/me/vouches").int_at("items.size") == 0
  })
}

// slow/memory.py runs this with 3,000 accounts, and a limit on memory.
test "the expiry of strangers' vouches for one another stores no notices" with scenarios {
  with_server(() => {
    strangers = List.filled_by(6, at => "s{at}")
    pairs = strangers.flat_map(one => {
      strangers.filter(other => other != one).map(other => "{one}>{other}")
    })

    _ = community("fay", "ann {strangers.join(" ")}", "fay>ann {pairs.join(" ")}")
    move_clock(day * 167)
    wait(10s)
    for name in ["fay", "ann"] { expect notice_types(log_in(name)) == ["vouch_expiring"] }
    expect scenarios.stored_rows("notices").size == 2
    expect log_in("fay").put("/vouches/ann", "").status() == 200

    move_clock(day * 14)
    wait(10s)
    expect log_in("ann").get("/me").text_at("level") == "vouched"
    expect scenarios.stored_rows("notices").size == 2 and scenarios.stored_rows("vouches").size == 1
  })
}

test "a member and a sponsor who once had support are still warned" with scenarios {
  is_suspended = each(false, true)
  with_server(() => {
    _ = community("fay", "sam vic", "fay>sam sam>vic")
    move_clock(day * 100)
    people = People { clients: Map.of(["op", "fay"], name => (name, log_in(name))) }
    if is_suspended { people.suspend("sam") } else { people.withdraw("fay", "sam") }
    let_review_finish()
    expect people.level("vic") == "newcomer"
    move_clock(day * 66)
    wait(10s)
    for name in ["sam", "vic"] {
      expect subjects_of(log_in(name), "vouch_expiring").count(sponsor => sponsor == "sam") == 1
    }
  })
}

test "support that comes and goes before a review sees it still brings a warning" with scenarios {
  with_server(() => {
    people = community("fay", "sam vic", "sam>vic")
    people.during_a_review(() => {
      people.vouch("fay", "sam")
      people.withdraw("fay", "sam")
    })

    move_clock(day * 166)
    wait(10s)
    for name in ["sam", "vic"] { expect notice_types(log_in(name)).has("vouch_expiring") }
  })
}

test "whatever fails, support that comes after a reminder was due brings it once" with scenarios {
  set_time_limit(5m)
  with_server(() => {
    _ = community("", "sam vic", "sam>vic")
    move_clock(day * 166 - 1s)
    operator = log_in("op")

    // The reminder comes due just as Sam gains support, or just before.
    wait(each(0s, 10s))
    simulate(only: [:crash, :power_loss], () => {
      _ = operator.put("/founders/sam", "")
      let_review_finish()
    })

    expect operator.put("/founders/sam", "").status() == 204  // in case that one was cut off
    wait(1m)
    for name in ["sam", "vic"] { expect notice_types(log_in(name)) == ["vouch_expiring"] }
  })
}
