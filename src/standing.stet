// Where members stand at one moment. Levels are worked out from the stored rows whenever they're
// asked for, so no job has to run for one to be right.
import ./levels { Level }
import ./state { State }
import ./trust { Network }

pub type Standings { pub readonly network: Network }

pub fn at(state: State, now: Moment) -> Standings {
  founders = state.accounts.all_by(it => it.founders).keys()
  Standings { network: Network(founders, sponsor => vouched_by(state, sponsor, now)) }
}

pub fn Standings.level(self, name: Str) -> Level { @network.level(name) }

// Those for whom the sponsor has a vouch that hasn't expired.
pub fn vouched_by(state: State, sponsor: Str, now: Moment) -> List<Text> {
  var members = List<Text>()
  for row in state.vouches.all().under(sponsor) {
    if row.value().is_live(now) { members.push(row.key().1) }
  }

  members
}
