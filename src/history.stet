// What the reviews have seen of each member's support. It decides which notices are sent and kept,
// and never what a member may do. A change has no time to go through the whole network for itself.
import ./news { Kind }
import ./standing
import ./state { Gain, State }

// What the last review saw of a member's support. They may have gained or lost some since, or been
// suspended or reinstated.
pub type Seen =
  | no_support
  | supported
  | just_lost  // They've been told of their loss, by a review that hasn't finished.
  | set_aside  // They were suspended, and had support before that.

pub fn last_seen(state: State, name: Str) -> Seen {
  summary = state.summaries.get(name) else return :no_support
  if summary.is_set_aside { return :set_aside }
  if summary.has_support() { :supported } else { :just_lost }
}

// A gain may be support that they already had at that time, and that no review had yet seen.
pub fn has_gained_since(state: State, name: Str, time: Moment) -> Bool {
  state.gains.get(name) is some(gain) and time <= gain.at
}

// Data from before there were `gains` only shows support by a summary, or by the notice of its
// loss.
pub fn has_ever_had_support(state: State, name: Str) -> Bool {
  weakenings = state.notices.all_by(it => it.shelf).under((name, Kind.support_weakened.name))
  state.gains.has(name) or last_seen(state, name) is not :no_support or weakenings.count() > 0
}

// Saves that a review has found support for the member, if the one before it found none.
pub fn note_support(edit state: State, name: Str, now: Moment) {
  if last_seen(state, name) is not :supported {
    state.gains.put(name, Gain { at: now, catch_up_at: now })
  }
}

// Those whom trust would reach if none of the losses since the last review had happened. That
// includes everyone who had support at any moment in between.
pub fn reached_but_for_losses(state: State) -> Set<Text> {
  var roots = standing.founders(state), suspended = standing.suspended_members(state)
  var lost_vouches = Map<Text, List<Text>>()
  for row in state.unreviewed_losses.all() {
    match row.value() {
      :vouch_expired(vouch) | :vouch_withdrawn(vouch) => {
        lost_vouches.get_or_insert(vouch.sponsor, []).push(vouch.member)
      }
      :founder_retired(about) => roots.push(about.member)
      :member_suspended(about) => {
        _ = suspended.swap_remove(about.member)
        if state.account(about.member).is_founder { roots.push(about.member) }
      }
    }
  }

  var waiting = roots.filter(name => not suspended.has(name)), reached = Set.of(waiting)
  while waiting.pop() is some(sponsor) {
    // This takes in the vouches that have expired but that their job hasn't removed yet.
    members = state.vouches.all().under(sponsor).keys().map(key => key.1)
    for member in members + (lost_vouches.swap_remove(sponsor) else []) {
      if reached.has(member) or suspended.has(member) { continue }
      reached.add(member)
      waiting.push(member)
    }
  }

  reached
}
