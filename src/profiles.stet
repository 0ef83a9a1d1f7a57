// The routes that show members' levels, and what supports them.
import error
import json { Json }
import server/http { Request, SignedIn }
import server/slots
import server/verbs { Verbs }
import ./access { Viewer }
import ./caller_ids { account_id_of }
import ./community
import ./levels { Feature, Level }
import ./paging { Page, Wanted }
import ./state { State, database }
import ./suspensions { SuspensionView }
import ./trust { Network }

pub fn add_routes(edit router: http.Router<Text>) {
  // Each of these goes through the whole network, which in a very large one takes a while.
  router.with(http.Options { slow: :finish }, group => {
    group.with(access.open_to_all_keys, keyed => {
      keyed.read("GET /members", list)
      keyed.read("GET /members/:name", show)
    })

    group.with(access.open_to_operator_keys, keyed => {
      keyed.read("GET /members/:name/support", show_support)
    })

    group.read("GET /me", show_own_support)
  })
}

const max_reads_per_caller = 2

// Without a limit, one account could take every core by asking on many connections.
pub inline fn read_in_turn<T: Copy + Owned>(
  caller_id: Str,
  request: Request,
  answer: pure fn(State, Moment) -> T fails error.Error,
) -> T {
  reply = slots.run_when_free(account_id_of(caller_id), () => max_reads_per_caller, 20s, () => {
    now = Clock.now()  // A vouch may have expired during the wait.
    database.read(request, state => answer(state, now))
  })

  reply else fail error.new(429, "You have too many requests waiting.", code: "too_many")
}

// What any member may see of another.
data Profile is Json { name: Text, level: Level, features: List<Feature> }

spec fn Profile.is_earned(self, state: State, now: Moment) -> Bool {
  @level == community.level(state, now, @name) and @features == @level.features()
}

fn profile_in(network: Network, name: Str) -> Profile {
  claim result.name == name and result.is_earned(network.state, network.now)

  level = network.level(name)
  Profile { name, level, features: level.features() }
}

fn page_of_profiles(state: State, wanted: Wanted, now: Moment) -> Page<Profile> {
  claim every profile in result.items { profile.is_earned(state, now) }

  network = Network(state, now)
  names = state.accounts.all().page(wanted.from, wanted.limit, (name, _) => name)
  Page { items: names.items.map(name => profile_in(network, name)), next: names.next }
}

fn list(caller: SignedIn<Text>, request: Request, wanted: Wanted) -> Page<Profile> {
  claim if succeeds {
    any page_of_profiles(_, _, moment) returned page {
      page == result and Clock.now returned moment
    }
  }

  read_in_turn(caller.id, request, (state, now) => page_of_profiles(state, wanted, now))
}

fn profile_of(state: State, name: Str, now: Moment) -> Profile {
  claim succeeds == (state.accounts.row(name) is not none)
  claim if succeeds { result.name == name and result.is_earned(state, now) }

  _ = error.found(state.accounts.get(name))
  profile_in(Network(state, now), name)
}

fn show(caller: SignedIn<Text>, request: Request, name: Str) -> Profile {
  claim if succeeds {
    any profile_of(_, member, moment) returned profile {
      profile == result and member == name and Clock.now returned moment
    }
  }

  read_in_turn(caller.id, request, (state, now) => profile_of(state, name, now))
}

data Support is Json {
  name: Text,
  level: Level,
  features: List<Feature>,
  chain_count: Size,
  chains: List<List<Text>>,
  narrows_to: List<Text>,
  suspension: SuspensionView?,
}

fn support_of(state: State, viewer: Viewer, name: Str, now: Moment) -> Support {
  claim succeeds == (viewer.may_see_support(name) and state.accounts.row(name) is not none)
  claim if succeeds {
    result.name == name
      and result.level == community.level(state, now, name)
      and result.features == result.level.features()
  }

  claim if succeeds {
    match state.accounts.row(name)?.suspension {
      some(suspension) => result.suspension == suspensions.view(state, suspension)
      none => result.suspension is none
    }
  }

  // The chains are real and independent, and there's no larger set.
  claim if succeeds {
    community.are_independent_chains(state, now, name, result.chains)
      and result.chain_count == result.chains.size
      and not community.has_chains(state, now, name, result.chain_count + 1)
  }

  claim if succeeds {
    every person: Text {
      result.narrows_to.has(person) == community.narrows_to(state, now, name, person)
    }
  }

  viewer.permit_seeing_support(name)
  account = error.found(state.accounts.get(name))
  network = Network(state, now)
  (level, chains) = (network.level(name), network.chains(name))
  Support {
    name,
    level,
    features: level.features(),
    chain_count: chains.size,
    chains,
    narrows_to: network.bottlenecks(name),
    suspension: account.suspension.map(suspension => suspensions.view(state, suspension)),
  }
}

fn show_support(caller: SignedIn<Text>, request: Request, name: Str) -> Support {
  claim if succeeds {
    any support_of(_, viewer, member, moment) returned support {
      support == result
        and viewer.stands_for(caller)
        and member == name
        and Clock.now returned moment
    }
  }

  read_in_turn(
    caller.id,
    request,
    (state, now) => support_of(state, access.viewer_for(state, caller), name, now),
  )
}

fn show_own_support(caller: SignedIn<Text>, request: Request) -> Support {
  claim if succeeds {
    any support_of(_, viewer, member, moment) returned support {
      support == result
        and viewer.stands_for(caller)
        and member == viewer.name
        and Clock.now returned moment
    }
  }

  read_in_turn(caller.id, request, (state, now) => {
    viewer = access.viewer_for(state, caller)
    support_of(state, viewer, viewer.name, now)
  })
}
