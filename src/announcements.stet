// Tells a member, and those whom they vouch for, what has happened to that member's account.
//
// An incident can bring 20,200 notices, which are too many for one change. So its change sends the
// first batch and saves the rest, and the review that it asks for begins by sending those.
import server/saved_state { Tx }
import ./news { News }
import ./notices
import ./standing
import ./state { Announcement, State }

// How many announcements one change sends. Each has up to 101 notices.
const batch_size = 10

// Each item is a member's name and the news about them.
pub fn make(edit state: State, edit tx: Tx, items: [(Text, News)]) {
  for at, (name, news) in items {
    announcement = Announcement { news, readers: [name] + standing.vouched_by(state, name, tx.now) }

    // News never overtakes earlier news of the same member.
    if at < batch_size and state.unsent_announcements.count_under(name) == 0 {
      send(edit state, edit tx, announcement)
    } else {
      state.unsent_announcements.insert((name, tx.new_id()), announcement)
    }
  }
}

pub fn send_next_batch(edit state: State, edit tx: Tx) {
  for (key, announcement) in state.unsent_announcements.all().limit(batch_size).to_list() {
    state.unsent_announcements.remove(key)
    send(edit state, edit tx, announcement)
  }
}

fn send(edit state: State, edit tx: Tx, announcement: Announcement) {
  for name in announcement.readers { notices.send(edit state, edit tx, name, announcement.news) }
}
