// Finds a member's independent chains of support from the founders.
//
// Taking the shortest chains one by one isn't enough, since one chain may block two others. So this
// is a maximum flow in which each member carries one chain, and a new chain may reroute the rest.

// Who vouches for whom. Members are numbered from 0, and the founders come first.
pub data Web { founder_count: Size, sponsors: List<List<Size>> }

// A founder and then the intermediate members, each of whom vouches for the next. The last one
// vouches for the member whom the chain supports.
pub type Chain = List<Size>

// Returns as many independent chains as `member` has, or `enough` of them if there are more.
pub fn find(web: Web, member: Size, enough: Size) -> List<Chain> {
  require web.founder_count <= member < web.sponsors.size

  var flow = Flow { member, supports: List.filled(web.sponsors.size, none) }
  while flow.starts.size < enough {
    if not flow.add_chain(web) { break }
  }

  flow.chains()
}

// The chains to `member` that have been found so far.
type Flow {
  member: Size,
  starts: List<Start> = [],
  supports: List<Size?>,  // For each intermediate member, who comes next in their chain.
}

// The vouch that a chain begins with.
data Start { founder: Size, next: Size }

// Someone who needs a sponsor if there's to be one more chain.
data Need { member: Size, cause: Cause? }

// How meeting a need would meet the `earlier` one: `sponsor` is then free to support someone else.
data Cause { earlier: Size, sponsor: Size, supports: Size? }

// Searches breadth first from the member toward the founders. Returns false if there's no room for
// another chain.
fn Flow.add_chain(edit self, web: Web) -> Bool {
  var search = Search { is_reached: List.filled(web.sponsors.size, false) }, at = 0
  search.reach(@member, none)
  while at < search.needs.size {
    needy = search.needs[at].member
    for sponsor in web.sponsors[needy] {
      if sponsor >= web.founder_count {
        // A sponsor who is in a chain leaves it, so whoever came next there needs another.
        search.reach(@supports[sponsor] else sponsor, Cause {
          earlier: at,
          sponsor,
          supports: needy,
        })

        continue
      }

      start = Start { founder: sponsor, next: needy }
      if not @starts.has(start) {
        @starts.push(start)
        @reroute(search.needs, at)
        return true
      }
    }

    // Someone who has lost their sponsor may also drop out of their chain, and pass the need on.
    if @supports[needy] is some(next) {
      search.reach(next, Cause { earlier: at, sponsor: needy, supports: none })
    }

    at += 1
  }

  false
}

type Search { needs: List<Need> = [], is_reached: List<Bool> }

inline fn Search.reach(edit self, member: Size, cause: Cause?) {
  if @is_reached[member] { return }
  @is_reached[member] = true
  @needs.push(Need { member, cause })
}

fn Flow.reroute(edit self, needs: [Need], met: Size) {
  var at = met
  while needs[at].cause is some(cause) {
    @supports[cause.sponsor] = cause.supports
    at = cause.earlier
  }
}

fn Flow.chains(self) -> List<Chain> {
  @starts.map(start => {
    var chain: Chain = [start.founder], next = start.next
    while next != @member {
      chain.push(next)
      next = @supports[next] else panic("every chain leads to the member")
    }

    chain
  })
}
