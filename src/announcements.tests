import random
import server/private_rows
import ./news { AboutMember }
import ./state { Account, Vouch }

test "however batches and new announcements mix, news of a member arrives once and in order" (
  seed: u64,
) {
  var rng = random.new(seed), state = State {}, tx = saved_state.fake_tx("", Moment.epoch())
  sponsors = List.filled_by(25, at => "m{at}")
  state.accounts.insert("ann", Account { id: "ann" })
  for name in sponsors {
    state.accounts.insert(name, Account { id: name })
    state.vouches.insert((name, "ann"), Vouch { expires_at: tx.now + 1h })
  }

  var made = List<News>()
  for _ in 0..4 {
    items = sponsors[rng.below(25)..].map(name => {
      about = AboutMember { member: name }
      (
        name,
        if rng.below(2) == 0 {
          News.member_suspended(about)
        } else {
          News.member_reinstated(about)
        },
      )
    })

    make(edit state, edit tx, items)
    made += items.map(item => item.1)
    if rng.below(2) == 0 { send_next_batch(edit state, edit tx) }
  }

  // Ann had these vouches when the news was made, so she's still told.
  state.vouches.clear()
  while state.unsent_announcements.size() > 0 { send_next_batch(edit state, edit tx) }
  reader = private_rows.read_as("ann")
  told = state.notices.all().under("ann").values().filter_map(stored => stored.read(reader)?.news)
  for name in sponsors {
    expect told.filter(news => news.subject() == name)
      == made.filter(news => news.subject() == name)
  }
}
