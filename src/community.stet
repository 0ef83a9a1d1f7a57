// What the stored rows mean, in the spec's words. Only claims use this, and it calls none of the
// code that they judge.
import ./state { State }

pub spec fn is_suspended(state: State, name: Str) -> Bool {
  state.accounts.row(name) is some(account) and account.suspension is not none
}

// A founder who is suspended doesn't count as one.
pub spec fn is_founder(state: State, name: Str) -> Bool {
  state.accounts.row(name) is some(account) and account.is_founder and account.suspension is none
}

// A vouch that has been withdrawn has no row.
pub spec fn has_live_vouch(state: State, now: Moment, sponsor: Str, member: Str) -> Bool {
  state.vouches.row((sponsor, member)) is some(vouch) and now < vouch.expires_at
}

pub spec fn supports(state: State, now: Moment, sponsor: Str, member: Str) -> Bool {
  has_live_vouch(state, now, sponsor, member)
    and not is_suspended(state, sponsor)
    and not is_suspended(state, member)
}
