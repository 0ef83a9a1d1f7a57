// Where members stand at one moment. Levels are worked out from the stored rows whenever they're
// asked for, so no job has to run for one to be right.
import ./community
import ./levels { Level }
import ./state { State }
import ./trust { Network }

pub type Standings { pub readonly network: Network, suspended: Set<Text> }

// A suspended member is left out of the network, so no chain begins at them or passes through them.
pub fn at(state: State, now: Moment) -> Standings {
  suspended = suspended_members(state)
  network = Network(founders(state), sponsor => {
    var members = vouched_by(state, sponsor, now)
    members.retain(member => not suspended.has(member))
    members
  })

  Standings { network, suspended }
}

pub fn Standings.level(self, name: Str) -> Level {
  if @suspended.has(name) { :suspended } else { @network.level(name) }
}

pub fn founders(state: State) -> List<Text> {
  claim every name: Text { result.has(name) == community.is_founder(state, name) }

  state.accounts.all_by(it => it.active_founders).keys()
}

pub fn suspended_members(state: State) -> Set<Text> {
  claim every name: Text { result.has(name) == community.is_suspended(state, name) }

  Set.of(state.accounts.all_by(it => it.suspended).keys())
}

// Those for whom the sponsor has a vouch that hasn't expired.
pub fn vouched_by(state: State, sponsor: Str, now: Moment) -> List<Text> {
  claim every member: Text {
    result.has(member) == community.has_live_vouch(state, now, sponsor, member)
  }

  var members = List<Text>()
  for row in state.vouches.all().under(sponsor) {
    invariant every member: Text {
      members.has(member)
        == (community.has_live_vouch(state, now, sponsor, member)
          and not _rest.rows_left().has((sponsor, member)))
    }

    if row.value().is_live(now) { members.push(row.key().1) }
  }

  members
}
