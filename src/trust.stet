// The members whom trust reaches from the founders at one moment, and what supports each of them.
// Levels are worked out from the stored rows whenever they're asked for, so no job has to run for
// one to be right.
part proofs/trust

import bytes
import graph
import sha256
import ./bottlenecks
import ./chains
import ./community
import ./evidence { Chain, Web }
import ./levels { Level }
import ./roster { Roster }
import ./standing
import ./state { State }

// More chains than any list could hold.
const unlimited = 1 << 56

// Accounts that no founder's trust reaches are left out, so a ring of any size costs nothing.
pub type Network {
  pub readonly state: ProofOnly<State>,
  pub readonly now: ProofOnly<Moment>,
  pub readonly roster: Roster,
  suspended: Set<Text>,
  web: Web,
}
  claim every name: Text { @suspended.has(name) == community.is_suspended(@state, name) }
  claim has_just_the_founders(@state, @roster, @web.founder_count)
  claim has_only_support(@state, @now, @roster, @web)
  claim every sponsor in 0..@roster.names.size {
    has_all_support(@state, @now, @roster, @web, sponsor)
  }

// The founders come first, and nobody is suspended.
spec fn has_just_the_founders(state: State, roster: Roster, founder_count: Int) -> Bool {
  founder_count <= roster.names.size
    and (every name: Text {
      not community.is_founder(state, name) or roster.numbers.has(name)
    })
    and every number, name in roster.names {
      community.is_founder(state, name) == (number < founder_count)
        and not community.is_suspended(state, name)
    }
}

// A vouch that has expired or been withdrawn, or whose sponsor is suspended, isn't in the web.
spec fn has_only_support(state: State, now: Moment, roster: Roster, web: Web) -> Bool {
  web.sponsors.size == roster.names.size and every member, sponsors in web.sponsors {
    every sponsor in sponsors {
      sponsor < roster.names.size
        and community.supports(state, now, roster.names[sponsor], roster.names[member])
    }
  }
}

// Each of this sponsor's other vouches is in the web.
spec fn has_all_support(state: State, now: Moment, roster: Roster, web: Web, sponsor: Int) -> Bool {
  0 <= sponsor < roster.names.size and every name: Text {
    if community.supports(state, now, roster.names[sponsor], name) {
      roster.numbers.get(name) is some(member) and web.has_vouch(sponsor, member)
    }
  }
}

// Follows vouches outward from the founders. A suspended member is left out, so no chain begins at
// them or passes through them.
pub fn Network.new(state: State, now: Moment) -> Network {
  claim identical(result.state, state) and result.now == now

  suspended = standing.suspended_members(state)
  var roster = Roster()
  founders = standing.founders(state)
  for done, founder in founders {
    invariant every name in roster.names { community.is_founder(state, name) }
    invariant every at in 0..done { roster.numbers.has(founders[at]) }

    _ = roster.add(founder)
  }

  var web = Web { founder_count: roster.names.size, sponsors: List.filled(roster.names.size, []) }

  var sponsor: Size = 0
  while sponsor < roster.names.size {
    invariant has_just_the_founders(state, roster, web.founder_count)
    invariant has_only_support(state, now, roster, web)
    invariant sponsor <= roster.names.size
    invariant every earlier in 0..sponsor { has_all_support(state, now, roster, web, earlier) }

    spec sponsor_name = roster.names[sponsor]
    names = standing.vouched_by(state, roster.names[sponsor], now)
    for done, name in names {
      invariant has_just_the_founders(state, roster, web.founder_count)
      invariant has_only_support(state, now, roster, web)
      invariant sponsor < roster.names.size and roster.names[sponsor] == sponsor_name
      invariant every earlier in 0..sponsor { has_all_support(state, now, roster, web, earlier) }
      invariant every at in 0..done {
        suspended.has(names[at])
          or (roster.numbers.get(names[at]) is some(member) and web.has_vouch(sponsor, member))
      }

      if suspended.has(name) { continue }
      member = roster.add(name)
      if member == web.sponsors.size { web.sponsors.push([]) }
      web.sponsors[member].push(sponsor)
    }

    sponsor += 1
  }

  Network { state: proof_only(state), now: proof_only(now), roster, suspended, web }
}

pub fn Network.level(self, name: Str) -> Level {
  claim result == community.level(@state, @now, name)

  if @suspended.has(name) { return :suspended }
  if @roster.numbers.get(name) is some(member) and member < @web.founder_count { return :founder }
  levels.earned_by(@chains(name, enough: levels.chains_for_trust).size)
}

// A largest set of independent chains, each from a founder to the member, or `enough` of them if
// there are more. A founder has none.
pub fn Network.chains(self, name: Str, enough: Size = unlimited) -> List<List<Text>> {
  claim community.are_independent_chains(@state, @now, name, result)
  claim result.size == enough or not community.has_chains(@state, @now, name, result.size + 1)

  prove every others: List<List<Text>> {
    if others.size > 0 and community.are_independent_chains(@state, @now, name, others) {
      @roster.numbers.get(name) is some(number) and number >= @web.founder_count
    }
  } by {
    reaches_member(self, name, others[0])
  }

  member = @roster.numbers.get(name) else return []
  if member < @web.founder_count { return [] }
  found = chains.find(@web, member, enough)
  named = found.map(chain => (chain + [member]).map(link => @roster.names[link]))
  proof chains_are_in_rows(self, name, member, found, named)
  prove every others: List<List<Text>> {
    if found.size != enough and community.are_independent_chains(@state, @now, name, others) {
      others.size <= found.size
    }
  } by {
    no_more_in_rows(self, name, member, found.size, others)
  }

  named
}

// Each person without whom the member would have no chain at all, nearest first.
pub fn Network.bottlenecks(self, name: Str) -> List<Text> {
  claim every person: Text {
    result.has(person) == community.narrows_to(@state, @now, name, person)
  }

  some_chains = @chains(name, enough: 1)
  chain = some_chains.first() else return []
  proof reaches_member(self, name, chain)
  numbers = chain[..chain.size - 1].map(link => @roster.numbers[link])
  member = @roster.numbers[name]
  proof chain_is_in_web(self, name, member, numbers, chain)
  found = bottlenecks.find(@web, member, numbers)
  named = found.map(person => @roster.names[person])

  prove community.has_chains(@state, @now, name, 1) by { one_chain(self, name, chain) }
  prove every person in found {
    community.narrows_to(@state, @now, name, @roster.names[person])
  } by {
    prove numbers.has(person)
    narrows_in_rows(self, name, member, person)
  }

  prove every person: Text {
    if community.narrows_to(@state, @now, name, person) { named.has(person) }
  } by {
    prove community.is_chain(@state, @now, name, community.AnyChain { names: chain }.names)
    prove chain.has(person)
    narrows_in_web(self, name, member, @number_of(person))
    prove found.has(@number_of(person))
  }

  named
}

// Two networks with the same fingerprint give everyone the same level, chains and bottlenecks.
pub fn Network.fingerprint(self) -> [u8; 32] {
  Network { state: _, now: _, roster, suspended, web } = self
  sha256.sha256(bytes.encode((roster.names, suspended, web.founder_count, web.sponsors)))
}

// Everyone's bottlenecks at once, which is far quicker than a search for each. This isn't proved,
// so it's only used to see whose have changed, and never shown.
pub fn Network.dominators(self) -> graph.Dominators {
  var sponsors = graph.Graph()
  for member, vouchers in @web.sponsors {
    for sponsor in vouchers { sponsors.add(sponsor) }

    // One last node, which is nobody, leads to every founder.
    if member < @web.founder_count { sponsors.add(@web.sponsors.size) }
    sponsors.end_node()
  }

  sponsors.end_node()
  sponsors.reversed().dominators(@web.sponsors.size)
}

// The same list as `bottlenecks`, read from this network's `dominators`.
pub fn Network.bottlenecks_by(self, dominators: graph.Dominators, name: Str) -> List<Text> {
  var found = List<Text>(), at = @roster.numbers.get(name) else return []
  while dominators.immediate_dominator(at) is some(person) and person < @roster.names.size {
    found.push(@roster.names[person])
    at = person
  }

  found
}
