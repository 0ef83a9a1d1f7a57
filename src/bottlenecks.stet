// Finds where a member's support narrows to one person.
//
// Such a person is in every chain, so this takes any one chain and goes up it from the member. At
// each link it searches the members who are downstream so far for a way around that link.
part proofs/bottlenecks

import ./evidence { Chain, Web, is_chain }

// A chain of any length, which a proof may make longer.
pub spec data AnyChain { links: List<Size> }

pub spec fn is_in_every_chain(web: Web, member: Int, person: Size) -> Bool {
  every chain: AnyChain {
    if is_chain(web, member, chain.links) { chain.links.has(person) }
  }
}

// Returns the nearest first. `chain` is any of the member's chains.
pub fn find(web: Web, member: Size, chain: Chain) -> List<Size> {
  require web.founder_count <= member < web.sponsors.size
  proved require is_chain(web, member, chain)
  claim every person: Size { result.has(person) == is_in_every_chain(web, member, person) }

  places = places_in(web, chain)
  var search = Search { is_reached: List.filled(web.sponsors.size, false), earliest: chain.size }
  search.reach(member)
  var found = List<Size>()
  for at in reverse 0..chain.size {
    invariant search.is_sound(web, member, chain, places, at - 1)

    // Of the links that are done, just those who are in every chain have been found.
    invariant every person in found { is_in_every_chain(web, member, person) }
    invariant every later in at..chain.size {
      found.has(chain[later]) or not is_in_every_chain(web, member, chain[later])
    }

    while search.earliest >= at and search.next < search.queue.size {
      invariant search.is_sound(web, member, chain, places, at)
      invariant search.is_closed(web, places, at)

      needy = search.queue[search.next]
      for done, sponsor in web.sponsors[needy] {
        invariant search.is_sound(web, member, chain, places, at)
        invariant every i in 0..done { search.has_met(places, at, web.sponsors[needy][i]) }

        if places[sponsor] <= at {
          prove every later in places[sponsor] + 1..=at {
            not is_needed(web, member, needy, chain[later])
          } by {
            goes_around(web, member, chain, places, sponsor, needy, later)
          }

          search.earliest = min(search.earliest, places[sponsor])
        } else if not search.is_reached[sponsor] {
          prove every earlier in 0..=at {
            if is_needed(web, member, needy, chain[earlier]) {
              is_needed(web, member, sponsor, chain[earlier])
            }
          } by {
            sponsor_needs_too(web, member, needy, sponsor, chain[earlier])
          }

          search.reach(sponsor)
        }
      }

      search.next += 1
    }

    if search.earliest >= at {
      proof has_one_way_in(web, member, search.is_reached, chain[at])
      found.push(chain[at])
    }

    // A way to this link that avoided an earlier one would go on down the chain to the member.
    prove every earlier in 0..at {
      if is_needed(web, member, member, chain[earlier]) {
        is_needed(web, member, chain[at], chain[earlier])
      }
    }

    search.reach(chain[at])
  }

  found
}

// Each member's position in the chain. The other founders come before it, and everyone else after.
fn places_in(web: Web, chain: Chain) -> List<Int> {
  claim are_places(web, chain, result, chain.size)

  var places = List.filled_by(web.sponsors.size, member => if member < web.founder_count {
    -1
  } else {
    Int(chain.size)
  })

  for at, link in chain {
    if 0 <= places[link] < chain.size { panic("a chain passes through a member once") }
    places[link] = at
  }

  places
}

// A breadth-first search from the member toward the founders. `earliest` is the first place in the
// chain from which it has found a way to the member.
type Search { is_reached: List<Bool>, queue: List<Size> = [], next: Size = 0, earliest: Int }

inline fn Search.reach(edit self, member: Size) {
  @is_reached[member] = true
  @queue.push(member)
}
