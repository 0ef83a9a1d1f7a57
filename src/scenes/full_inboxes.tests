// Accounts with no support can't push the news of a real sponsor out of an inbox.
import server/scenarios { day, move_clock, wait }
import ./helpers/communities { People, community }
import ./helpers/replies { subjects_of }
import ./helpers/setup { let_review_finish, log_in, sign_up, with_server }

const hundred = List.filled_by(100, at => "r{at}").join(" ")

// Those 100 accounts join and vouch for Vic. Any `gate` vouches for each of them.
fn People.add_ring(edit self, gate: Str? = none) {
  for name in hundred.words() {
    @clients[name] = sign_up(name)
    if gate is some(sponsor) { @vouch(sponsor, name) }
    @vouch(name, "vic")
  }

  let_review_finish()
}

fn People.suspend_ring_and_withdraw(self, pause: Duration) {
  @open(hundred)
  wait(pause)
  for name in "sam {hundred}".words() { @withdraw(name, "vic") }
}

test "a stranger can't erase the notice of a real sponsor's withdrawal" with scenarios {
  with_server(() => {
    people = community("fay", "ann pest", "fay>ann")
    people.withdraw("fay", "ann")
    for _ in 0..100 {
      people.vouch("pest", "ann")
      people.withdraw("pest", "ann")
    }

    next = people.named("ann").get("/me/notices?limit=100").text_at("next")
    rest = people.named("ann").get("/me/notices?from={next}")
    expect rest.int_at("items.size") == 2 and rest.text_at("items.1.sponsor") == "fay"
  })
}

test "a suspended ring's withdrawals don't erase a real sponsor's" with scenarios {
  is_reviewed = each(false, true)
  with_server(() => {
    var people = community("fay", "sam gate vic", "fay>sam fay>gate sam>vic")
    people.add_ring("gate")
    if is_reviewed {
      people.suspend_ring_and_withdraw(pause: 2s)
    } else {
      people.during_a_review(() => people.suspend_ring_and_withdraw(pause: 0s))
    }

    expect subjects_of(people.named("vic"), "vouch_withdrawn").has("sam")
  })
}

test "a suspended ring's reminders don't erase a real sponsor's" with scenarios {
  with_server(() => {
    var people = community("fay", "sam gate vic", "fay>sam fay>gate sam>vic")
    move_clock(day)
    people.add_ring("gate")
    people.open(hundred)
    let_review_finish()
    move_clock(day * 20)
    people.vouch("fay", "sam")
    for (days, kind) in [(145, "vouch_expiring"), (2, "vouch_expiring"), (14, "vouch_expired")] {
      move_clock(day * days)
      wait(10s)
      expect subjects_of(log_in("vic"), kind).has("sam")
    }
  })
}

test "strangers don't erase a withdrawal that came just after its sponsor gained support"
    with scenarios {
  with_server(() => {
    var people = community("fay", "sam vic", "sam>vic")
    people.add_ring()
    people.during_a_review(() => {
      people.vouch("fay", "sam")
      people.withdraw("sam", "vic")
    })

    for name in hundred.words() { people.withdraw(name, "vic") }
    expect subjects_of(people.named("vic"), "vouch_withdrawn").has("sam")
  })
}
