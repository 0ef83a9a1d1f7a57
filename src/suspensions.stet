// How a suspension is shown, and the list of who is suspended.
import json { Json }
import server/http { Request }
import server/verbs { Verbs }
import ./access { Operator, Viewer }
import ./community
import ./paging { Page, Wanted }
import ./state { Account, Hold, Reason, State, Suspension, database }

pub fn add_routes(edit router: http.Router<Text>) {
  router.with(access.open_to_operator_keys, group => group.read("GET /suspensions", list))
}

// Members see this, so it names no incident and nobody else.
pub data SuspensionView { reason: Reason?, since: Moment, until: Moment? }
pub SuspensionView is Json

// `until` is the latest end of what holds the member, and is missing just if something has no end.
spec fn SuspensionView.has_dates_of(self, state: State, suspension: Suspension) -> Bool {
  @since == suspension.since and match @until {
    none => any hold in suspension.holds { community.end_of(state, hold) is none }
    some(until) => {
      (any hold in suspension.holds { community.end_of(state, hold) == until })
        and every hold in suspension.holds {
          community.end_of(state, hold) is some(end) and end <= until
        }
    }
  }
}

pub fn view(state: State, suspension: Suspension) -> SuspensionView {
  claim result.has_dates_of(state, suspension) and result.reason is not none

  Suspension { since, holds } = suspension
  ends = holds.filter_map(hold => end_of(state, hold))
  SuspensionView {
    reason: reason_for(state, holds[holds.size - 1]),
    since,
    until: if ends.size == holds.size { ends.max() } else { none },
  }
}

// It's there just if the member is suspended, and has a `reason` just for those who may see that.
pub spec fn is_right_for(shown: SuspensionView?, state: State, viewer: Viewer, name: Str) -> Bool {
  suspension = state.accounts.row(name)?.suspension else return shown is none
  shown is some(view)
    and view.has_dates_of(state, suspension)
    and (view.reason is not none) == viewer.may_see_support(name)
}

// The member's suspension, if they have one. Its `reason` is left out unless the viewer may see it.
pub fn shown_to(state: State, viewer: Viewer, name: Str) -> SuspensionView? {
  claim is_right_for(result, state, viewer, name)

  whole = view(state, try state.account(name).suspension)
  if viewer.may_see_reason(name) { whole } else { SuspensionView { ..whole, reason: none } }
}

fn reason_for(state: State, hold: Hold) -> Reason {
  match hold {
    :single(reason) => reason
    :incident(id) => state.incident(id).reason
  }
}

fn end_of(state: State, hold: Hold) -> Moment? {
  match hold {
    :single(_) => none
    :incident(id) => state.incident(id).until
  }
}

data SuspendedMember is Json { name: Text, suspension: SuspensionView, incidents: List<Int> }

fn suspended_member(state: State, name: Str, account: Account) -> SuspendedMember? {
  suspension = try account.suspension
  incidents =
    suspension.holds.filter_map(hold => if hold is :incident(id) { some(id) } else { none })
  SuspendedMember { name, suspension: view(state, suspension), incidents }
}

fn list(_: Operator, request: Request, wanted: Wanted) -> Page<SuspendedMember> {
  database.read(request, state => {
    rows = state.accounts.all_by(it => it.suspended)
    Page(rows.page(wanted.from, wanted.limit, (name, row) => suspended_member(state, name, row)))
  })
}
