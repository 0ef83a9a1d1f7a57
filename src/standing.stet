// Reads who is a founder, who is suspended and whose vouches are live from the stored rows.
import ./community
import ./state { State }

pub fn founders(state: State) -> List<Text> {
  claim every name: Text { result.has(name) == community.is_founder(state, name) }

  state.accounts.all_by(it => it.active_founders).keys()
}

pub fn suspended_members(state: State) -> Set<Text> {
  claim every name: Text { result.has(name) == community.is_suspended(state, name) }

  Set.of(state.accounts.all_by(it => it.suspended).keys())
}

// Those for whom the sponsor has a vouch that hasn't expired.
pub fn vouched_by(state: State, sponsor: Str, now: Moment) -> List<Text> {
  claim every member: Text {
    result.has(member) == community.has_live_vouch(state, now, sponsor, member)
  }

  var members = List<Text>()
  for row in state.vouches.all().under(sponsor) {
    invariant every member: Text {
      members.has(member)
        == (community.has_live_vouch(state, now, sponsor, member)
          and not _rest.rows_left().has((sponsor, member)))
    }

    if row.value().is_live(now) { members.push(row.key().1) }
  }

  members
}
