// Where members stand at one moment. Levels are worked out from the stored rows whenever they're
// asked for, so no job has to run for one to be right.
import ./levels { Level }
import ./state { State }
import ./trust { Network }

pub type Standings { pub readonly network: Network, suspended: Set<Text> }

// A suspended member is left out of the network, so no chain begins at them or passes through them.
pub fn at(state: State, now: Moment) -> Standings {
  founders = state.accounts.all_by(it => it.active_founders).keys()
  suspended = Set.of(state.accounts.all_by(it => it.suspended).keys())
  network = Network(founders, sponsor => {
    var members = vouched_by(state, sponsor, now)
    members.retain(member => not suspended.has(member))
    members
  })

  Standings { network, suspended }
}

pub fn Standings.level(self, name: Str) -> Level {
  if @suspended.has(name) { :suspended } else { @network.level(name) }
}

// Those for whom the sponsor has a vouch that hasn't expired.
pub fn vouched_by(state: State, sponsor: Str, now: Moment) -> List<Text> {
  var members = List<Text>()
  for row in state.vouches.all().under(sponsor) {
    if row.value().is_live(now) { members.push(row.key().1) }
  }

  members
}
