// The levels that chains earn, and the features that each level unlocks.
import json { Json }

// From lowest to highest.
pub type Level = suspended | newcomer | vouched | established | trusted | founder
pub Level is Json

pub table Feature  | needs: Level {
  shell            | :newcomer
  web_page         | :vouched
  outbound_network | :established
  host_services    | :trusted
}

pub Feature is Json

// More chains than this earn nothing more.
pub const chains_for_trust = 3

pub table earned_by(chain_count: Size) -> Level {
  0    => :newcomer
  1    => :vouched
  2    => :established
  else => :trusted
}

pub fn Level.is_below(self, other: Level) -> Bool { Int(self) < Int(other) }

fn Level.unlocks(self, feature: Feature) -> Bool { not @is_below(feature.needs) }

pub fn Level.features(self) -> List<Feature> {
  // The routes serve this list, and the shared computer acts on it.
  claim result.has(:shell) == (self is not :suspended)
  claim result.has(:web_page) == (self is :vouched | :established | :trusted | :founder)
  claim result.has(:outbound_network) == (self is :established | :trusted | :founder)
  claim result.has(:host_services) == (self is :trusted | :founder)
  claim if self is :suspended { result.is_empty() }

  Feature.all.filter(feature => @unlocks(feature))
}

pub fn Level.features_lost_at(self, other: Level) -> List<Feature> {
  @features().filter(feature => not other.unlocks(feature))
}

claim every count: Size { earned_by(count) == earned_by(min(count, chains_for_trust)) }
claim every count: Size { earned_by(count).unlocks(:host_services) == (count >= 3) }
claim every count: Size { earned_by(count).unlocks(:shell) }
claim every feature: Feature { not Level.suspended.unlocks(feature) }

expect earned_by(0).features() == [:shell]
expect earned_by(1).features() == [:shell, :web_page]
expect earned_by(2).features() == [:shell, :web_page, :outbound_network]
expect Level.founder.features() == earned_by(3).features()
