// What the stored rows mean, in the spec's words. Only claims use this, and it calls none of the
// code that they judge.
import ./levels { Level }
import ./state { Hold, State, VouchKey }

pub spec fn is_suspended(state: State, name: Str) -> Bool {
  state.accounts.row(name) is some(account) and account.suspension is not none
}

pub spec fn is_held_by(state: State, name: Str, hold: Hold) -> Bool {
  state.accounts.row(name)?.suspension is some(suspension) and suspension.holds.has(hold)
}

// A single suspension has no end, and nor has an incident with no `until`.
pub spec fn end_of(state: State, hold: Hold) -> Moment? {
  if hold is :incident(id) { state.incidents.row(id)?.until } else { none }
}

// A founder who is suspended doesn't count as one.
pub spec fn is_founder(state: State, name: Str) -> Bool {
  state.accounts.row(name) is some(account) and account.is_founder and account.suspension is none
}

// A vouch that has been withdrawn has no row.
pub spec fn has_live_vouch(state: State, now: Moment, sponsor: Str, member: Str) -> Bool {
  state.vouches.row((sponsor, member)) is some(vouch) and now < vouch.expires_at
}

pub spec fn supports(state: State, now: Moment, sponsor: Str, member: Str) -> Bool {
  has_live_vouch(state, now, sponsor, member)
    and not is_suspended(state, sponsor)
    and not is_suspended(state, member)
}

// A founder, any intermediate members and then the member, each of whom vouches for the next.
pub spec fn is_chain(state: State, now: Moment, member: Str, chain: [Text]) -> Bool {
  chain.size >= 2
    and is_founder(state, chain[0])
    and chain[chain.size - 1] == member
    and (every at in 1..chain.size - 1 { chain[at] != member })
    and every at in 1..chain.size {
      not is_founder(state, chain[at]) and supports(state, now, chain[at - 1], chain[at])
    }
}

// They share no intermediate member, and aren't one founder's vouch counted twice.
pub spec fn are_independent(one: [Text], other: [Text]) -> Bool {
  one != other and every i in 1..one.size - 1 {
    every j in 1..other.size - 1 { one[i] != other[j] }
  }
}

pub spec fn are_independent_chains(
  state: State,
  now: Moment,
  member: Str,
  chains: [List<Text>],
) -> Bool {
  (every chain in chains { is_chain(state, now, member, chain) }) and every i in 0..chains.size {
    every j in 0..i { are_independent(chains[i], chains[j]) }
  }
}

// Whether the member has this many independent chains, or more.
pub spec fn has_chains(state: State, now: Moment, member: Str, count: Int) -> Bool {
  any chains: List<List<Text>> {
    chains.size >= count and are_independent_chains(state, now, member, chains)
  }
}

// Any name that a program could hold, and a list of them with no limit on its length.
pub type Name = Text where it.size <= 1 << 48
pub spec data AnyChain { names: List<Name> }

// The member has a chain, and would have none without this other person.
pub spec fn narrows_to(state: State, now: Moment, member: Str, person: Text) -> Bool {
  has_chains(state, now, member, 1) and person != member and every chain: AnyChain {
    if is_chain(state, now, member, chain.names) { chain.names.has(person) }
  }
}

// The table in README.md.
pub spec fn level(state: State, now: Moment, name: Str) -> Level {
  if is_suspended(state, name) { return :suspended }
  if is_founder(state, name) { return :founder }
  if has_chains(state, now, name, 3) { return :trusted }
  if has_chains(state, now, name, 2) { return :established }
  if has_chains(state, now, name, 1) { :vouched } else { :newcomer }
}

// These members have been suspended, and nothing else that bears on a level has changed.
pub spec fn has_suspended(before: State, after: State, members: [Text]) -> Bool {
  (every key: VouchKey { after.vouches.row(key) == before.vouches.row(key) }) and every name: Text {
    is_suspended(after, name) == (is_suspended(before, name) or members.has(name))
      and is_founder(after, name) == (is_founder(before, name) and not members.has(name))
  }
}

// That alone settles everyone's level.
pub proof fn suspending_settles_levels(
  before: State,
  one: State,
  other: State,
  members: [Text],
  now: Moment,
) {
  require has_suspended(before, one, members), has_suspended(before, other, members)
  claim every name: Text { level(one, now, name) == level(other, now, name) }
}

// Accounts that get no support from outside their circle have no more than a newcomer has, however
// they vouch for one another. A circle may be one member whose sponsors have all fallen away.
pub proof fn a_ring_stays_at_the_bottom(state: State, now: Moment, ring: Set<Text>, member: Text) {
  require is_cut_off(state, now, ring), ring.has(member)
  claim level(state, now, member) is :newcomer | :suspended

  prove every chains: List<List<Text>> {
    not (chains.size > 0 and are_independent_chains(state, now, member, chains))
  }
}

spec fn is_cut_off(state: State, now: Moment, ring: Set<Text>) -> Bool {
  every member in ring {
    not is_founder(state, member) and every sponsor: Text {
      ring.has(sponsor)
        or is_suspended(state, sponsor)
        or not has_live_vouch(state, now, sponsor, member)
    }
  }
}

// Fooling one ordinary member gets nobody past the first level, however many accounts they make.
pub proof fn one_member_passes_on_one_chain(state: State, now: Moment, member: Text, fooled: Text) {
  require narrows_to(state, now, member, fooled), not is_founder(state, fooled)
  claim level(state, now, member) is :vouched

  prove every chains: List<List<Text>> {
    if chains.size > 1 and are_independent_chains(state, now, member, chains) { false }
  } by {
    prove is_chain(state, now, member, AnyChain { names: chains[0] }.names)
      and chains[0].has(fooled)
    prove is_chain(state, now, member, AnyChain { names: chains[1] }.names)
      and chains[1].has(fooled)
  }
}
