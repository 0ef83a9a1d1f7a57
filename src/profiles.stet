// The routes that show members' levels, and what supports them.
import error
import json { Json }
import server/http { Request, SignedIn }
import server/verbs { Verbs }
import ./access { Viewer }
import ./levels { Feature, Level }
import ./paging { Page, Wanted }
import ./state { State, Suspension, database }
import ./trust { Network }

pub fn add_routes(edit router: http.Router<Text>) {
  // Each of these goes through the whole network, which in a very large one takes a while.
  router.with(http.Options { slow: :finish }, group => {
    group.read("GET /members", list)
    group.read("GET /members/:name", show)
    group.read("GET /members/:name/support", show_support)
    group.read("GET /me", show_own_support)
  })
}

// What any member may see of another.
data Profile is Json { name: Text, level: Level, features: List<Feature> }

fn profile_of(network: Network, name: Str) -> Profile {
  level = network.level(name)
  Profile { name, level, features: level.features() }
}

fn list(_: SignedIn<Text>, request: Request, wanted: Wanted) -> Page<Profile> {
  now = Clock.now()
  database.read(request, state => {
    network = Network(state, now)
    rows = state.accounts.all()
    Page(rows.page(wanted.from, wanted.limit, (name, _) => profile_of(network, name)))
  })
}

fn show(_: SignedIn<Text>, request: Request, name: Str) -> Profile {
  now = Clock.now()
  database.read(request, state => {
    _ = error.found(state.accounts.get(name))
    profile_of(Network(state, now), name)
  })
}

data Support is Json {
  name: Text,
  level: Level,
  features: List<Feature>,
  chain_count: Size,
  chains: List<List<Text>>,
  narrows_to: List<Text>,
  suspension: Suspension?,
}

fn support_of(state: State, viewer: Viewer, name: Str, now: Moment) -> Support {
  viewer.permit_seeing_support(name)
  account = error.found(state.accounts.get(name))
  network = Network(state, now)
  (level, chains) = (network.level(name), network.chains(name))
  Support {
    name,
    level,
    features: level.features(),
    chain_count: chains.size,
    chains,
    narrows_to: network.bottlenecks(name),
    suspension: account.suspension,
  }
}

fn show_support(caller: SignedIn<Text>, request: Request, name: Str) -> Support {
  now = Clock.now()
  database.read(request, state => support_of(state, access.viewer_for(state, caller), name, now))
}

fn show_own_support(caller: SignedIn<Text>, request: Request) -> Support {
  now = Clock.now()
  database.read(request, state => {
    viewer = access.viewer_for(state, caller)
    support_of(state, viewer, viewer.name, now)
  })
}
