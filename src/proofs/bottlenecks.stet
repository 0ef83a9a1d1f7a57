// Why the search finds everyone who is in every chain, and nobody else.
part of bottlenecks

spec fn are_places(web: Web, chain: [Size], places: [Int], outside: Int) -> Bool {
  places.size == web.sponsors.size
    and (every at, link in chain { link < places.size and places[link] == at })
    and every member, place in places {
      (0 <= place < chain.size and chain[place] == member)
        or place == if member < web.founder_count { -1 } else { outside }
    }
}

// The beginning of a chain to `member`, which could go on to `next`.
spec fn leads_to(web: Web, member: Int, next: Int, links: [Size]) -> Bool {
  links.size > 0
    and links[0] < web.founder_count
    and web.has_vouch(links[links.size - 1], next)
    and every at in 1..links.size {
      links[at] >= web.founder_count
        and links[at] != member
        and web.has_vouch(links[at - 1], links[at])
    }
}

// No chain to `member` gets as far as `next` without `person`.
spec fn is_needed(web: Web, member: Int, next: Int, person: Size) -> Bool {
  opaque

  claim if next == member { result == is_in_every_chain(web, member, person) }

  every start: AnyChain {
    if leads_to(web, member, next, start.links) { start.links.has(person) }
  }
}

// The links up to `at` are still to be decided. Whichever of them the member needs is also needed
// by everyone who has been reached, and doesn't come after `earliest`.
spec fn Search.is_sound(
  self,
  web: Web,
  member: Int,
  chain: [Size],
  places: [Int],
  at: Int,
) -> Bool {
  @is_reached.size == places.size
    and 0 <= member < places.size
    and @is_reached[member]
    and at < chain.size
    and @next <= @queue.size
    and (every person, is_reached in @is_reached {
      not is_reached or (places[person] > at and @queue.has(person))
    })
    and every earlier in 0..=at {
      if is_needed(web, member, member, chain[earlier]) {
        earlier <= @earliest
          and every needy in @queue { is_needed(web, member, needy, chain[earlier]) }
      }
    }
}

spec fn Search.has_met(self, places: [Int], at: Int, sponsor: Size) -> Bool {
  sponsor < places.size
    and sponsor < @is_reached.size
    and (@is_reached[sponsor] or @earliest <= places[sponsor] <= at)
}

// The search has met every sponsor of those whom it's done with.
spec fn Search.is_closed(self, web: Web, places: [Int], at: Int) -> Bool {
  @next <= @queue.size and every done in 0..@next {
    @queue[done] < web.sponsors.size
      and every sponsor in web.sponsors[@queue[done]] { @has_met(places, at, sponsor) }
  }
}

proof fn sponsor_needs_too(web: Web, member: Size, needy: Size, sponsor: Size, person: Size) {
  require is_needed(web, member, needy, person), web.has_vouch(sponsor, needy)
  require sponsor >= web.founder_count, sponsor != member, sponsor != person
  claim is_needed(web, member, sponsor, person)

  prove every start: AnyChain {
    if leads_to(web, member, sponsor, start.links) { start.links.has(person) }
  } by {
    longer = AnyChain { links: start.links + [sponsor] }
    prove leads_to(web, member, needy, longer.links)
    prove longer.links.has(person)
  }
}

// A vouch from another founder, or from earlier in the chain, goes around the link at `later`.
proof fn goes_around(
  web: Web,
  member: Size,
  chain: [Size],
  places: [Int],
  sponsor: Size,
  needy: Size,
  later: Int,
) {
  require is_chain(web, member, chain),
    are_places(web, chain, places, chain.size),
    web.has_vouch(sponsor, needy)
  require sponsor < places.size, places[sponsor] < later, 0 <= later < chain.size
  claim not is_needed(web, member, needy, chain[later])

  if places[sponsor] < 0 {
    start = AnyChain { links: [sponsor] }
    prove leads_to(web, member, needy, start.links) and not start.links.has(chain[later])
  } else {
    start = AnyChain { links: chain[..places[sponsor] + 1] }
    prove leads_to(web, member, needy, start.links) and not start.links.has(chain[later])
  }
}

spec fn is_only_way_in(web: Web, is_inside: [Bool], person: Size) -> Bool {
  is_inside.size == web.sponsors.size and every inside in 0..is_inside.size {
    if is_inside[inside] {
      inside >= web.founder_count and every sponsor in web.sponsors[inside] {
        sponsor == person or (sponsor < is_inside.size and is_inside[sponsor])
      }
    }
  }
}

proof fn has_one_way_in(web: Web, member: Size, is_inside: [Bool], person: Size) {
  require is_only_way_in(web, is_inside, person), member < is_inside.size, is_inside[member]
  claim is_in_every_chain(web, member, person)
}
