// Why the chains of numbers in a Network's web are just the chains of names in the stored rows.
part of trust

spec fn Network.number_of(self, name: Str) -> Size { @roster.numbers.get(name) else 0 }

// `names` is the same chain as `numbers`, which leaves out the member at its end.
spec fn Network.spells(self, member: Int, numbers: [Size], names: [Text]) -> Bool {
  names.size == numbers.size + 1
    and @roster.numbers.get(names[numbers.size]) is some(last)
    and last == member
    and every at in 0..numbers.size { @roster.numbers.get(names[at]) == numbers[at] }
}

spec fn Network.numbered(self, names: [Text]) -> List<Size> {
  names[..max(names.size - 1, 0)].map(name => @number_of(name))
}

// Everyone in a chain is in the network.
proof fn reaches_link(network: Network, name: Str, chain: [Text], at: Int) {
  require community.is_chain(network.state, network.now, name, chain), 0 <= at < chain.size
  claim network.roster.numbers.has(chain[at])
  decreases at

  if at > 0 {
    reaches_link(network, name, chain, at - 1)
    prove has_all_support(
      network.state,
      network.now,
      network.roster,
      network.web,
      network.number_of(chain[at - 1]),
    )
  }
}

// Only a member of the network who isn't a founder has chains.
proof fn reaches_member(network: Network, name: Str, chain: [Text]) {
  require community.is_chain(network.state, network.now, name, chain)
  claim network.roster.numbers.get(name) is some(member) and member >= network.web.founder_count
  claim network.spells(network.number_of(name), network.numbered(chain), chain)

  prove every at in 0..chain.size { network.roster.numbers.has(chain[at]) } by {
    reaches_link(network, name, chain, at)
  }
}

proof fn chain_is_in_web(
  network: Network,
  name: Str,
  member: Size,
  numbers: [Size],
  names: [Text],
) {
  require network.spells(member, numbers, names)
  require community.is_chain(network.state, network.now, name, names)
  claim evidence.is_chain(network.web, member, numbers)
}

proof fn chain_is_in_rows(
  network: Network,
  name: Str,
  member: Size,
  numbers: [Size],
  names: [Text],
) {
  require network.spells(member, numbers, names), evidence.is_chain(network.web, member, numbers)
  require network.roster.numbers.get(name) == member and member >= network.web.founder_count
  claim community.is_chain(network.state, network.now, name, names)
}

proof fn independence_agrees(
  network: Network,
  member: Size,
  one: [Size],
  other: [Size],
  one_named: [Text],
  other_named: [Text],
) {
  require network.spells(member, one, one_named), network.spells(member, other, other_named)
  claim evidence.are_independent(one, other) == community.are_independent(one_named, other_named)
}

spec fn Network.spells_all(self, member: Int, numbers: [Chain], names: [List<Text>]) -> Bool {
  names.size == numbers.size
    and every at in 0..numbers.size { @spells(member, numbers[at], names[at]) }
}

proof fn chains_are_in_rows(
  network: Network,
  name: Str,
  member: Size,
  numbers: [Chain],
  names: [List<Text>],
) {
  require network.spells_all(member, numbers, names),
    evidence.are_independent_chains(network.web, member, numbers)
  require network.roster.numbers.get(name) == member and member >= network.web.founder_count
  claim community.are_independent_chains(network.state, network.now, name, names)

  prove every at in 0..names.size {
    community.is_chain(network.state, network.now, name, names[at])
  } by {
    chain_is_in_rows(network, name, member, numbers[at], names[at])
  }

  prove every i in 0..names.size {
    every j in 0..i { community.are_independent(names[i], names[j]) }
  } by {
    independence_agrees(network, member, numbers[i], numbers[j], names[i], names[j])
  }
}

// The rows have no more independent chains than the web has.
proof fn no_more_in_rows(
  network: Network,
  name: Str,
  member: Size,
  most: Int,
  names: List<List<Text>>,
) {
  require network.roster.numbers.get(name) == member
  require community.are_independent_chains(network.state, network.now, name, names)
  require every others: List<Chain> {
    if evidence.are_independent_chains(network.web, member, others) { others.size <= most }
  }

  claim names.size <= most

  numbers = names.map(chain => network.numbered(chain))
  prove every at in 0..names.size { network.spells(member, numbers[at], names[at]) } by {
    reaches_member(network, name, names[at])
  }

  prove every at in 0..names.size { evidence.is_chain(network.web, member, numbers[at]) } by {
    chain_is_in_web(network, name, member, numbers[at], names[at])
  }

  prove every i in 0..names.size {
    every j in 0..i { evidence.are_independent(numbers[i], numbers[j]) }
  } by {
    independence_agrees(network, member, numbers[i], numbers[j], names[i], names[j])
  }
}

proof fn one_chain(network: Network, name: Str, chain: List<Text>) {
  require community.is_chain(network.state, network.now, name, chain)
  claim community.has_chains(network.state, network.now, name, 1)

  chains: List<List<Text>> = [chain]
  prove community.are_independent_chains(network.state, network.now, name, chains)
}

proof fn narrows_in_rows(network: Network, name: Str, member: Size, person: Size) {
  require network.roster.numbers.get(name) == member,
    person < network.roster.names.size,
    person != member
  require community.has_chains(network.state, network.now, name, 1)
  require bottlenecks.is_in_every_chain(network.web, member, person)
  claim community.narrows_to(network.state, network.now, name, network.roster.names[person])

  prove every chain: community.AnyChain {
    if community.is_chain(network.state, network.now, name, chain.names) {
      chain.names.has(network.roster.names[person])
    }
  } by {
    numbers = bottlenecks.AnyChain { links: network.numbered(chain.names) }
    reaches_member(network, name, chain.names)
    chain_is_in_web(network, name, member, numbers.links, chain.names)
    prove numbers.links.has(person)
  }
}

proof fn narrows_in_web(network: Network, name: Str, member: Size, person: Size) {
  require network.roster.numbers.get(name) == member and member >= network.web.founder_count
  require person < network.roster.names.size
  require community.narrows_to(network.state, network.now, name, network.roster.names[person])
  claim bottlenecks.is_in_every_chain(network.web, member, person)

  prove every chain: bottlenecks.AnyChain {
    if evidence.is_chain(network.web, member, chain.links) { chain.links.has(person) }
  } by {
    prove every at in 0..chain.links.size { chain.links[at] < network.roster.names.size }

    named = community.AnyChain {
      names: (chain.links + [member]).map(link => network.roster.names.get(link) else ""),
    }

    chain_is_in_rows(network, name, member, chain.links, named.names)
    prove named.names.has(network.roster.names[person])
  }
}
