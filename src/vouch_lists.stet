// How a vouch is shown, and the lists of those that a member has given and received.
import error
import json { Json }
import server/http { Request, SignedIn }
import server/verbs { Verbs }
import ./access { Operator, Viewer }
import ./paging { Page, Wanted }
import ./state { State, Vouch, VouchKey, database }
import ./suspensions { SuspensionView }

// Which of a member's vouches a list has.
pub type Side = given | received

pub fn add_routes(edit router: http.Router<Text>) {
  router.read("GET /me/vouches", (caller: SignedIn<Text>, request: Request, wanted: Wanted) => {
    list_own(:given, caller, request, wanted)
  })

  router.read("GET /me/sponsors", (caller: SignedIn<Text>, request: Request, wanted: Wanted) => {
    list_own(:received, caller, request, wanted)
  })

  router.with(access.open_to_operator_keys, group => {
    group.read(
      "GET /members/:name/vouches",
      (caller: Operator, request: Request, name: Str, wanted: Wanted) => {
        list_for_operator(:given, caller, request, name, wanted)
      },
    )

    group.read(
      "GET /members/:name/sponsors",
      (caller: Operator, request: Request, name: Str, wanted: Wanted) => {
        list_for_operator(:received, caller, request, name, wanted)
      },
    )
  })
}

// `suspension` is that of the person at the other end from the one whose list this is.
pub data VouchView { sponsor: Text, member: Text, expires_at: Moment, suspension: SuspensionView? }
pub VouchView is Json

spec fn VouchView.shows_other_end(self, state: State, viewer: Viewer, side: Side) -> Bool {
  match side {
    :given => suspensions.is_right_for(@suspension, state, viewer, @member)
    :received => suspensions.is_right_for(@suspension, state, viewer, @sponsor)
  }
}

pub fn view(state: State, viewer: Viewer, side: Side, key: VouchKey, vouch: Vouch) -> VouchView {
  claim result.sponsor == key.0 and result.member == key.1
  claim result.shows_other_end(state, viewer, side)

  (sponsor, member) = key
  suspension = suspensions.shown_to(state, viewer, if side is :given { member } else { sponsor })
  VouchView { sponsor, member, expires_at: vouch.expires_at, suspension }
}

fn page_of(
  state: State,
  viewer: Viewer,
  side: Side,
  name: Str,
  wanted: Wanted,
  now: Moment,
) -> Page<VouchView> {
  claim every item in result.items { item.shows_other_end(state, viewer, side) }

  Wanted { from, limit } = wanted
  live = match side {
    :given => state.vouches.all()
      .under(name)
      .page(from, limit, (key, vouch) => row_if_live(key, vouch, now))
    :received => state.vouches
      .all_with_key(it => it.member, name)
      .page(from, limit, (key, vouch) => row_if_live(key, vouch, now))
  }

  items = live.items.map(((key, vouch)) => view(state, viewer, side, key, vouch))
  Page { items, next: live.next }
}

fn row_if_live(key: VouchKey, vouch: Vouch, now: Moment) -> (VouchKey, Vouch)? {
  if vouch.is_live(now) { (key, vouch) } else { none }
}

fn list_own(
  side: Side,
  caller: SignedIn<Text>,
  request: Request,
  wanted: Wanted,
) -> Page<VouchView> {
  claim if succeeds {
    any page_of(_, viewer, listed, member, _, _) returned page {
      page == result and viewer.stands_for(caller) and listed == side and member == viewer.name
    }
  }

  now = Clock.now()
  database.read(request, state => {
    viewer = access.viewer_for(state, caller)
    page_of(state, viewer, side, viewer.name, wanted, now)
  })
}

fn list_for_operator(
  side: Side,
  caller: Operator,
  request: Request,
  name: Str,
  wanted: Wanted,
) -> Page<VouchView> {
  claim if succeeds {
    any page_of(_, _, listed, member, _, _) returned page {
      page == result and listed == side and member == name
    }
  }

  now = Clock.now()
  database.read(request, state => {
    _ = error.found(state.accounts.get(name))
    page_of(state, caller.as_viewer(state), side, name, wanted, now)
  })
}
