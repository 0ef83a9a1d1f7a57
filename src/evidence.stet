// What independent chains are, and a proved check that a search has found as many as there can be.

// Who vouches for whom. Members are numbered from 0, and the founders come first.
pub data Web { founder_count: Size, sponsors: List<List<Size>> }

// A founder and then the intermediate members, each of whom vouches for the next. The last one
// vouches for the member whom the chain supports.
pub type Chain = List<Size>

pub spec fn Web.has_vouch(self, sponsor: Int, member: Int) -> Bool {
  0 <= member < @sponsors.size and any each in @sponsors[member] { each == sponsor }
}

pub spec fn is_chain(web: Web, member: Int, chain: [Size]) -> Bool {
  chain.size > 0
    and chain[0] < web.founder_count
    and web.has_vouch(chain[chain.size - 1], member)
    and every at in 1..chain.size {
      chain[at] >= web.founder_count
        and chain[at] != member
        and web.has_vouch(chain[at - 1], chain[at])
    }
}

// They share no intermediate member, and aren't one founder's vouch counted twice.
pub spec fn are_independent(one: [Size], other: [Size]) -> Bool {
  one != other and every i in 1..one.size {
    every j in 1..other.size { one[i] != other[j] }
  }
}

pub spec fn are_independent_chains(web: Web, member: Int, chains: [Chain]) -> Bool {
  (every chain in chains { is_chain(web, member, chain) }) and every i in 0..chains.size {
    every j in 0..i { are_independent(chains[i], chains[j]) }
  }
}

pub fn confirms_chains(web: Web, member: Size, chains: [Chain]) -> Bool {
  claim if result { are_independent_chains(web, member, chains) }

  if not chains.all(chain => confirms_chain(web, member, chain)) { return false }

  // Someone who is in two chains is left marked with just one of them.
  var chain_of = List.filled(web.sponsors.size, 0)
  for number, chain in chains {
    for between in chain[1..] { chain_of[between] = number }
  }

  for number, chain in chains {
    invariant every i in 0..number {
      every at in 1..chains[i].size { chain_of[chains[i][at]] == i }
    }

    invariant every i in 0..number {
      every j in 0..i { chains[i] != chains[j] }
    }

    if chains[..number].has(chain) { return false }
    if any at in 1..chain.size { chain_of[chain[at]] != number } { return false }
  }

  true
}

fn confirms_chain(web: Web, member: Size, chain: [Size]) -> Bool {
  claim if result { is_chain(web, member, chain) }

  chain.size > 0
    and chain[0] < web.founder_count
    and web.sponsors[member].has(chain[chain.size - 1])
    and every at in 1..chain.size {
      chain[at] >= web.founder_count
        and chain[at] != member
        and web.sponsors[chain[at]].has(chain[at - 1])
    }
}

// Some accounts, none of them a founder, and everyone outside who vouches for any of them.
pub data Circle { is_inside: List<Bool>, supporters: List<Size> }

spec fn Circle.has(self, member: Int) -> Bool {
  0 <= member < @is_inside.size and @is_inside[member]
}

// A founder may begin several chains, so they're one supporter only if they vouch for nobody in the
// circle but the member.
pub spec fn encloses(web: Web, member: Int, circle: Circle) -> Bool {
  circle.has(member)
    and (every founder in 0..web.founder_count { not circle.has(founder) })
    and every inside in 0..web.sponsors.size {
      if circle.has(inside) {
        every sponsor in web.sponsors[inside] {
          circle.has(sponsor)
            or (circle.supporters.has(sponsor)
              and (sponsor >= web.founder_count or inside == member))
        }
      }
    }
}

pub fn confirms_circle(web: Web, member: Size, circle: Circle) -> Bool {
  claim if result { encloses(web, member, circle) }

  Circle { is_inside, supporters } = circle
  is_inside[member]
    and (every founder in 0..web.founder_count { not is_inside[founder] })
    and every inside in 0..web.sponsors.size {
      not is_inside[inside] or web.sponsors[inside].all(sponsor => {
        is_inside[sponsor]
          or (supporters.has(sponsor) and (sponsor >= web.founder_count or inside == member))
      })
    }
}

// However a circle's accounts vouch for one another, none of them has more independent chains than
// the circle has supporters. With no supporters, that's none.
pub proof fn a_circle_gains_nothing(web: Web, member: Size, circle: Circle, chains: [Chain]) {
  require encloses(web, member, circle), are_independent_chains(web, member, chains)
  claim chains.size <= circle.supporters.size

  // Each chain enters the circle by way of a supporter, and independent chains can't share one.
  pigeonhole(chains, chain => supporter_in(circle, chain), circle.supporters)
}

// The position of the last person outside the circle, among a chain's first `count`.
spec fn last_outside(circle: Circle, chain: [Size], count: Int) -> Int {
  claim if 1 <= count <= chain.size {
    0 <= result < count
      and (result == 0 or not circle.has(chain[result]))
      and (result == count - 1 or circle.has(chain[result + 1]))
  }

  if count <= 1 or count > chain.size { return 0 }
  if circle.has(chain[count - 1]) { last_outside(circle, chain, count - 1) } else { count - 1 }
}

spec fn supporter_in(circle: Circle, chain: [Size]) -> Size {
  chain.get(last_outside(circle, chain, chain.size)) else 0
}
