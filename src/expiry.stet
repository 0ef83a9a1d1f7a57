// The jobs that remind people of a vouch's expiry, and that remove it once it has expired.
import server/http
import server/jobs
import server/saved_state { Tx }
import ./history
import ./news { AboutVouch, Reminder }
import ./notices
import ./state { Audience, State, Vouch, VouchKey, database }

// How many late reminders one change sends.
const catch_up_batch_size = 200

pub fn add_jobs(edit router: http.Router<Text>) {
  router.background(
    () => jobs.when_due(database, state => state.vouches.times(it => it.due), remind_or_expire)
  )

  router.background(
    () => jobs.when_due(database, state => state.gains.times(it => it.due), catch_up)
  )
}

// Strangers can make any number of vouches, and their notices would fill the memory months later.
fn audience_of(state: State, key: VouchKey) -> Audience {
  if history.has_ever_had_support(state, key.0) { return :both }
  if history.has_ever_had_support(state, key.1) { :member } else { :nobody }
}

fn names_in(audience: Audience, key: VouchKey) -> List<Text> {
  match audience {
    :nobody => []
    :member => [key.1]
    :both => [key.0, key.1]
  }
}

// A vouch stops counting at its time, however late this runs.
fn remind_or_expire(edit state: State, edit tx: Tx, key: VouchKey) {
  vouch = state.vouches.get(key) else panic("a row that's due is there")
  if vouch.is_live(tx.now) { return remind(edit state, edit tx, key) }

  state.vouches.remove(key)
  about = AboutVouch { sponsor: key.0, member: key.1 }
  state.unreviewed_losses.insert(tx.new_id(), :vouch_expired(about))
  for name in names_in(audience_of(state, key), key) {
    notices.send(edit state, edit tx, name, :vouch_expired(about))
  }
}

// Sends the reminder to those who should have it and haven't yet.
fn remind(edit state: State, edit tx: Tx, key: VouchKey) {
  vouch = state.vouches.get(key) else panic("only a vouch that's there is reminded of")
  audience = audience_of(state, key)
  told = names_in(vouch.reminded else :nobody, key)
  state.vouches.put(key, Vouch { ..vouch, reminded: audience })
  reminder = Reminder { sponsor: key.0, member: key.1, expires_at: vouch.expires_at }
  for name in names_in(audience, key) {
    if not told.has(name) {
      notices.send(edit state, edit tx, name, :vouch_expiring(reminder))
    }
  }
}

// Whether the reminder has come due, and has missed someone who should now have it.
fn is_reminder_owed(state: State, key: VouchKey, vouch: Vouch, now: Moment) -> Bool {
  told = vouch.reminded else return false
  told is not :both and told != audience_of(state, key) and vouch.is_live(now)
}

// Sends the reminders that were held back before this member gained support. They may have any
// number of sponsors, so it goes on in later changes.
fn catch_up(edit state: State, edit tx: Tx, name: Text) {
  vouches = state.vouches.all().under(name).to_list()
    + state.vouches.all_with_key(it => it.member, name).to_list()

  owed = vouches.filter(((key, vouch)) => is_reminder_owed(state, key, vouch, tx.now))
  for (key, _) in owed.first_items(catch_up_batch_size) { remind(edit state, edit tx, key) }

  // `jobs.when_due` saves nothing unless a step changes its row's time. The smallest change leaves
  // the next batch due at once.
  _ = state.gains.update(name, gain => {
    gain.catch_up_at = if owed.size > catch_up_batch_size {
      gain.catch_up_at.map(time => time + 1ms)
    } else {
      none
    }
  })
}
