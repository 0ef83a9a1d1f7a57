// A slow, plain version of the spec, which tries every chain. It calls none of the real code.

pub data Community { founders: List<Int>, vouches: List<(Int, Int)> }

// Every chain from a founder to `member`, with both of its ends.
pub fn Community.all_chains(self, member: Int) -> List<List<Int>> { @chains_ending([member]) }

fn Community.chains_ending(self, tail: List<Int>) -> List<List<Int>> {
  if @founders.has(tail[0]) { return [tail] }
  var found = List<List<Int>>()
  for (sponsor, member) in @vouches {
    if member == tail[0] and not tail.has(sponsor) {
      found.append(@chains_ending([sponsor] + tail))
    }
  }

  found
}

pub fn Community.chain_count(self, member: Int) -> Int { most_independent(@all_chains(member)) }

fn most_independent(chains: [List<Int>]) -> Int {
  var most = 0
  for at, chain in chains {
    others = chains[at + 1..].filter(other => are_independent(chain, other))
    most = max(most, 1 + most_independent(others))
  }

  most
}

pub fn are_independent(one: List<Int>, other: List<Int>) -> Bool {
  one != other and not one[1..one.size - 1].any(between => other.has(between))
}

// Those who are in every one of the member's chains, nearest first.
pub fn Community.bottlenecks(self, member: Int) -> List<Int> {
  chains = @all_chains(member)
  first = chains.first() else return []
  first.reversed().filter(person => person != member and chains.all(chain => chain.has(person)))
}

fn Community.rank(self, member: Int) -> Int {
  if @founders.has(member) { 4 } else { min(@chain_count(member), 3) }
}

pub fn Community.level(self, member: Int) -> Text {
  ["newcomer", "vouched", "established", "trusted", "founder"][@rank(member)]
}

pub fn has_weakened(before: Community, after: Community, member: Int) -> Bool {
  if before.rank(member) == 0 { return false }  // A first chain is narrow, but it is a gain.
  after.rank(member) < before.rank(member)
    or after.bottlenecks(member).any(person => not before.bottlenecks(member).has(person))
}
