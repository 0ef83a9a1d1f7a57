// Finds a member's independent chains of support from the founders.
//
// Taking the shortest chains one by one isn't enough, since one chain may block two others. So this
// is a maximum flow in which each member carries one chain, and a new chain may reroute the rest.

import ./evidence { Chain, Circle, Web, are_independent_chains }

// Returns as many independent chains as `member` has, or `enough` of them if there are more. The
// search isn't proved, but its answer is checked on every call.
pub fn find(web: Web, member: Size, enough: Size) -> List<Chain> {
  require web.founder_count <= member < web.sponsors.size
  claim are_independent_chains(web, member, result)
  claim result.size == enough or every others: List<Chain> {
    if are_independent_chains(web, member, others) { others.size <= result.size }
  }

  (chains, limit) = search(web, member, enough)
  if not evidence.confirms_chains(web, member, chains) { panic("the search found a bad chain") }
  if chains.size == enough { return chains }

  circle = limit else panic("the search stopped early")
  if circle.supporters.size != chains.size or not evidence.confirms_circle(web, member, circle) {
    panic("the search may have missed a chain")
  }

  prove every others: List<Chain> {
    if are_independent_chains(web, member, others) { others.size <= chains.size }
  } by {
    evidence.a_circle_gains_nothing(web, member, circle, others)
  }

  chains
}

// If there aren't enough chains, this also returns a circle that shows why.
fn search(web: Web, member: Size, enough: Size) -> (List<Chain>, Circle?) {
  var flow = Flow { member, supports: List.filled(web.sponsors.size, none) }
  while flow.starts.size < enough {
    if flow.add_chain(web) is :stuck(is_inside) {
      chains = flow.chains()
      supporters = chains.map(
        chain => Size(
          chain.last_where(link => not is_inside[link]) else panic("a founder is never inside")
        )
      )
      return (chains, Circle { is_inside, supporters })
    }
  }

  (flow.chains(), none)
}

// The chains to `member` that have been found so far.
type Flow {
  member: Size,
  starts: List<Start> = [],
  supports: List<Size?>,  // For each intermediate member, who comes next in their chain.
}

// The vouch that a chain begins with.
data Start { founder: Size, next: Size }

// Someone who needs a sponsor if there's to be one more chain.
data Need { member: Size, cause: Cause? }

// How meeting a need would meet the `earlier` one: `sponsor` is then free to support someone else.
data Cause { earlier: Size, sponsor: Size, supports: Size? }

type Attempt = added | stuck(is_reached: List<Bool>)

// Searches breadth first from the member toward the founders.
fn Flow.add_chain(edit self, web: Web) -> Attempt {
  var queue = Queue { is_reached: List.filled(web.sponsors.size, false) }, at = 0
  queue.reach(@member, none)
  while at < queue.needs.size {
    needy = queue.needs[at].member
    for sponsor in web.sponsors[needy] {
      if sponsor >= web.founder_count {
        // A sponsor who is in a chain leaves it, so whoever came next there needs another.
        queue.reach(@supports[sponsor] else sponsor, Cause {
          earlier: at,
          sponsor,
          supports: needy,
        })

        continue
      }

      start = Start { founder: sponsor, next: needy }
      if not @starts.has(start) {
        @starts.push(start)
        @reroute(queue.needs, at)
        return :added
      }
    }

    // Someone who has lost their sponsor may also drop out of their chain, and pass the need on.
    if @supports[needy] is some(next) {
      queue.reach(next, Cause { earlier: at, sponsor: needy, supports: none })
    }

    at += 1
  }

  :stuck(take queue.is_reached)
}

type Queue { needs: List<Need> = [], is_reached: List<Bool> }

inline fn Queue.reach(edit self, member: Size, cause: Cause?) {
  if @is_reached[member] { return }
  @is_reached[member] = true
  @needs.push(Need { member, cause })
}

fn Flow.reroute(edit self, needs: [Need], met: Size) {
  var at = met
  while needs[at].cause is some(cause) {
    @supports[cause.sponsor] = cause.supports
    at = cause.earlier
  }
}

fn Flow.chains(self) -> List<Chain> {
  @starts.map(start => {
    var chain: Chain = [start.founder], next = start.next
    while next != @member {
      chain.push(next)
      next = @supports[next] else panic("every chain leads to the member")
    }

    chain
  })
}
