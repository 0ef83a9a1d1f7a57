// The members whom trust reaches from the founders, and what supports each of them.
import graph
import ./chains
import ./evidence { Web }
import ./levels { Level }

// Accounts that no founder's trust reaches are left out, so a ring of any size costs nothing.
pub type Network {
  pub readonly names: List<Text>,
  numbers: Map<Text, Size>,
  web: Web,
  dominators: graph.Dominators,
}

// Follows vouches outward from the founders, who have to be distinct.
pub fn Network.new(founders: [Text], vouched_by: fn(Str) -> List<Text>) -> Network {
  var names = copy founders, numbers = Map<Text, Size>(), vouches = graph.Graph()
  var web = Web { founder_count: founders.size, sponsors: List.filled(founders.size, []) }
  for number, founder in founders { numbers[founder] = number }

  while vouches.node_count < names.size {
    sponsor = vouches.node_count
    for name in vouched_by(names[sponsor]) {
      member = numbers.get_or_insert(name, names.size)
      if member == names.size {
        names.push(name)
        web.sponsors.push([])
      }

      web.sponsors[member].push(sponsor)
      vouches.add(member)
    }

    vouches.end_node()
  }

  // One last node, which is nobody, leads to every founder.
  for founder in 0..founders.size { vouches.add(founder) }
  vouches.end_node()
  dominators = vouches.dominators(names.size)
  Network { names, numbers, web, dominators }
}

pub fn Network.level(self, name: Str) -> Level {
  member = @numbers.get(name) else return levels.earned_by(0)
  if member < @web.founder_count { return :founder }
  levels.earned_by(chains.find(@web, member, levels.chains_for_trust).size)
}

// A largest set of independent chains, each from a founder to the member. A founder has none.
pub fn Network.chains(self, name: Str) -> List<List<Text>> {
  member = @numbers.get(name) else return []
  if member < @web.founder_count { return [] }
  found = chains.find(@web, member, enough: @names.size)
  found.map(chain => (chain + [member]).map(link => @names[link]))
}

// Each person without whom the member would have no chain at all, nearest first.
pub fn Network.bottlenecks(self, name: Str) -> List<Text> {
  member = @numbers.get(name) else return []
  @bottlenecks_of(member).map(person => @names[person])
}

fn Network.bottlenecks_of(self, member: Size) -> List<Size> {
  var found = List<Size>(), at = member
  while @dominators.immediate_dominator(at) is some(person) and person < @names.size {
    found.push(person)
    at = person
  }

  found
}
