import random
import server/private_rows
import ./fixtures/states { news_of, state_with, today }
import ./news { Kind }

test "however batches and new announcements mix, news of a member arrives once and in order" (
  seed: u64,
) {
  sponsors = List.filled_by(25, at => "m{at}")
  var state = state_with(vouches: sponsors.map(name => (name, "ann")))
  var rng = random.new(seed), tx = saved_state.fake_tx("", today)
  var made = List<News>()
  for _ in 0..4 {
    items = sponsors[rng.below(25)..].map(name => {
      kind = if rng.below(2) == 0 { Kind.member_suspended } else { Kind.member_reinstated }
      (name, news_of(kind, name, "ann"))
    })

    make(edit state, edit tx, items)
    made += items.map(item => item.1)
    if rng.below(2) == 0 { send_next_batch(edit state, edit tx) }
  }

  // Ann had these vouches when the news was made, so she's still told.
  state.vouches.clear()
  while state.unsent_announcements.size() > 0 { send_next_batch(edit state, edit tx) }
  reader = private_rows.read_as("ann")
  told = state.notices.all().under("ann").values().filter_map(stored => stored.read(reader)?.news)
  for name in sponsors {
    expect told.filter(news => news.subject() == name)
      == made.filter(news => news.subject() == name)
  }
}
