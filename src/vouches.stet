// Giving, renewing and withdrawing vouches, and their expiry.
import error
import json { Json }
import server/http { Request, Response, SignedIn }
import server/jobs
import server/rules
import server/saved_state { Tx }
import server/verbs { Verbs }
import ./access { Operator, Viewer }
import ./history
import ./news { AboutVouch, Reminder }
import ./notices
import ./paging { Page, Wanted }
import ./state { Audience, State, Vouch, VouchKey, database, vouch_lifetime }
import ./suspensions { SuspensionView }

// How many late reminders one change sends.
const catch_up_batch_size = 200

pub fn add_routes(edit router: http.Router<Text>) {
  router.read("GET /me/vouches", list_given)
  router.read("GET /me/sponsors", list_received)
  router.write("PUT /vouches/:name", give)
  router.write("DELETE /vouches/:name", withdraw)
  router.with(access.open_to_operator_keys, group => {
    group.read("GET /members/:name/vouches", trace_given)
    group.read("GET /members/:name/sponsors", trace_received)
  })

  router.background(
    () => jobs.when_due(database, state => state.vouches.times(it => it.due), remind_or_expire)
  )

  router.background(
    () => jobs.when_due(database, state => state.gains.times(it => it.due), catch_up)
  )
}

// `suspension` is that of the person at the other end from the one whose list this is.
data VouchView is Json {
  sponsor: Text,
  member: Text,
  expires_at: Moment,
  suspension: SuspensionView?,
}

fn view(state: State, viewer: Viewer, key: VouchKey, vouch: Vouch, other_end: Str) -> VouchView {
  claim result.sponsor == key.0 and result.member == key.1
  claim suspensions.is_right_for(result.suspension, state, viewer, other_end)

  suspension = suspensions.shown_to(state, viewer, other_end)
  VouchView { sponsor: key.0, member: key.1, expires_at: vouch.expires_at, suspension }
}

fn row_if_live(key: VouchKey, vouch: Vouch, now: Moment) -> (VouchKey, Vouch)? {
  if vouch.is_live(now) { (key, vouch) } else { none }
}

fn given_by(
  state: State,
  viewer: Viewer,
  name: Str,
  wanted: Wanted,
  now: Moment,
) -> Page<VouchView> {
  claim every item in result.items {
    suspensions.is_right_for(item.suspension, state, viewer, item.member)
  }

  rows = state.vouches.all().under(name)
  live = rows.page(wanted.from, wanted.limit, (key, vouch) => row_if_live(key, vouch, now))
  items = live.items.map(((key, vouch)) => view(state, viewer, key, vouch, other_end: key.1))
  Page { items, next: live.next }
}

fn received_by(
  state: State,
  viewer: Viewer,
  name: Str,
  wanted: Wanted,
  now: Moment,
) -> Page<VouchView> {
  claim every item in result.items {
    suspensions.is_right_for(item.suspension, state, viewer, item.sponsor)
  }

  rows = state.vouches.all_with_key(it => it.member, name)
  live = rows.page(wanted.from, wanted.limit, (key, vouch) => row_if_live(key, vouch, now))
  items = live.items.map(((key, vouch)) => view(state, viewer, key, vouch, other_end: key.0))
  Page { items, next: live.next }
}

fn list_given(caller: SignedIn<Text>, request: Request, wanted: Wanted) -> Page<VouchView> {
  claim if succeeds {
    any given_by(_, viewer, member, _, _) returned page {
      page == result and viewer.stands_for(caller) and member == viewer.name
    }
  }

  now = Clock.now()
  database.read(request, state => {
    viewer = access.viewer_for(state, caller)
    given_by(state, viewer, viewer.name, wanted, now)
  })
}

fn list_received(caller: SignedIn<Text>, request: Request, wanted: Wanted) -> Page<VouchView> {
  claim if succeeds {
    any received_by(_, viewer, member, _, _) returned page {
      page == result and viewer.stands_for(caller) and member == viewer.name
    }
  }

  now = Clock.now()
  database.read(request, state => {
    viewer = access.viewer_for(state, caller)
    received_by(state, viewer, viewer.name, wanted, now)
  })
}

fn trace_given(caller: Operator, request: Request, name: Str, wanted: Wanted) -> Page<VouchView> {
  claim if succeeds {
    any given_by(_, _, member, _, _) returned page { page == result and member == name }
  }

  now = Clock.now()
  database.read(request, state => {
    _ = error.found(state.accounts.get(name))
    given_by(state, caller.as_viewer(state), name, wanted, now)
  })
}

fn trace_received(
  caller: Operator,
  request: Request,
  name: Str,
  wanted: Wanted,
) -> Page<VouchView> {
  claim if succeeds {
    any received_by(_, _, member, _, _) returned page { page == result and member == name }
  }

  now = Clock.now()
  database.read(request, state => {
    _ = error.found(state.accounts.get(name))
    received_by(state, caller.as_viewer(state), name, wanted, now)
  })
}

// A reply that's kept under an idempotency key takes memory for a day, and anyone may send these.
fn without_key(caller: SignedIn<Text>) -> rules.Actor<Text> {
  rules.caller(caller).ignore_idempotency_key()
}

// Vouching again renews the vouch.
fn give(caller: SignedIn<Text>, request: Request, name: Str) -> Response {
  database.write(request, without_key(caller), (state, tx) => {
    sponsor = access.writer_for(state, tx)
    sponsor.permit_acting()
    _ = error.found(state.accounts.get(name))
    if sponsor.name == name {
      fail error.conflict("You can't vouch for yourself.", code: "own_account")
    }

    vouch = Vouch { expires_at: tx.now + vouch_lifetime }
    state.vouches.put((sponsor.name, name), vouch)
    http.json_of(200, view(state, sponsor, (sponsor.name, name), vouch, other_end: name))
  })
}

fn withdraw(caller: SignedIn<Text>, request: Request, name: Str) -> Response {
  database.write(request, without_key(caller), (state, tx) => {
    tx.allow_when_full()
    sponsor = access.writer_for(state, tx).name
    _ = error.found(state.vouches.get((sponsor, name)))
    state.vouches.remove((sponsor, name))
    about = AboutVouch { sponsor, member: name }
    state.unreviewed_losses.insert(tx.new_id(), :vouch_withdrawn(about))
    notices.send(edit state, edit tx, name, :vouch_withdrawn(about))
    http.empty(204)
  })
}

// Strangers can make any number of vouches, and their notices would fill the memory months later.
fn audience_of(state: State, key: VouchKey) -> Audience {
  if history.has_ever_had_support(state, key.0) { return :both }
  if history.has_ever_had_support(state, key.1) { :member } else { :nobody }
}

fn names_in(audience: Audience, key: VouchKey) -> List<Text> {
  match audience {
    :nobody => []
    :member => [key.1]
    :both => [key.0, key.1]
  }
}

// A vouch stops counting at its time, however late this runs.
fn remind_or_expire(edit state: State, edit tx: Tx, key: VouchKey) {
  vouch = state.vouches.get(key) else panic("a row that's due is there")
  if vouch.is_live(tx.now) { return remind(edit state, edit tx, key) }

  state.vouches.remove(key)
  about = AboutVouch { sponsor: key.0, member: key.1 }
  state.unreviewed_losses.insert(tx.new_id(), :vouch_expired(about))
  for name in names_in(audience_of(state, key), key) {
    notices.send(edit state, edit tx, name, :vouch_expired(about))
  }
}

// Sends the reminder to those who should have it and haven't yet.
fn remind(edit state: State, edit tx: Tx, key: VouchKey) {
  vouch = state.vouches.get(key) else panic("only a vouch that's there is reminded of")
  audience = audience_of(state, key)
  told = if vouch.is_reminder_sent { names_in(vouch.reminded, key) } else { [] }
  state.vouches.put(key, Vouch { ..vouch, is_reminder_sent: true, reminded: audience })
  reminder = Reminder { sponsor: key.0, member: key.1, expires_at: vouch.expires_at }
  for name in names_in(audience, key) {
    if not told.has(name) {
      notices.send(edit state, edit tx, name, :vouch_expiring(reminder))
    }
  }
}

// Sends the reminders that were held back before this member gained support. They may have any
// number of sponsors, so it goes on in later changes.
fn catch_up(edit state: State, edit tx: Tx, name: Text) {
  vouches = state.vouches.all().under(name).to_list()
    + state.vouches.all_with_key(it => it.member, name).to_list()

  owed = vouches.filter(((key, vouch)) => {
    vouch.reminded is not :both
      and vouch.reminded != audience_of(state, key)
      and vouch.is_live(tx.now)
  })

  for (key, _) in owed.first_items(catch_up_batch_size) { remind(edit state, edit tx, key) }

  _ = state.gains.update(name, gain => {
    gain.catch_up_at = if owed.size > catch_up_batch_size {
      gain.catch_up_at.map(time => time + 1ms)
    } else {
      none
    }
  })
}
