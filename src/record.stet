// Carries out operators' actions, and keeps the record of them.
import format
import json { Json }
import system { no_limit }
import server/http { Request }
import server/saved_state { Tx }
import server/verbs { Verbs }
import ./access { Operator }
import ./actions { Action }
import ./announcements
import ./news { AboutMember, News }
import ./paging { Page, Wanted }
import ./state { Account, Entry, State, database }

pub fn add_routes(edit router: http.Router<Text>) {
  router.with(access.open_to_operator_keys, group => group.read("GET /actions", list))
}

spec fn has_applied(
  before: State,
  after: State,
  action: Action,
  names: [Text],
  now: Moment,
) -> Bool {
  identical(after.vouches, before.vouches) and every name: Text {
    if names.has(name) {
      before.accounts.row(name) is some(account)
        and after.accounts.row(name) == action.applied_to(account, now)
    } else {
      after.accounts.row(name) == before.accounts.row(name)
    }
  }
}

// Applies the action to all of these members in one change. If that alters nobody's account, it
// leaves no entry.
pub fn carry_out(edit state: State, edit tx: Tx, action: Action, names: [Text]) {
  claim has_applied(old state, state, action, names, tx.now)

  before = copy state
  members = names.filter(name => {
    action.applied_to(before.account(name), tx.now) != before.account(name)
  })

  if members.is_empty() { return }
  apply(edit state, action, members, tx.now)
  operator = before.name_of(tx.user_id)
  state.record.insert(state.record.size(), Entry { at: tx.now, operator, action, members })
  announce(edit state, edit tx, before, members)
}

pub fn apply(edit state: State, action: Action, names: [Text], now: Moment) {
  claim identical(state, State { ..old state, accounts: state.accounts })
  claim has_applied(old state, state, action, names, now)

  before = copy state
  for name in names {
    state.accounts.put(name, action.applied_to(before.account(name), now))
  }
}

fn announce(edit state: State, edit tx: Tx, before: State, names: [Text]) {
  var items = List<(Text, News)>()
  for name in names {
    news = news_of(name, before.account(name), state.account(name)) else continue
    if news.loss() is some(loss) { state.unreviewed_losses.insert(tx.new_id(), loss) }
    items.push((name, news))
  }

  announcements.make(edit state, edit tx, items)
}

fn news_of(name: Str, earlier: Account, later: Account) -> News? {
  about = AboutMember { member: name }
  match (earlier.suspension, later.suspension) {
    (none, some(_)) => :member_suspended(about)
    (some(_), none) => :member_reinstated(about)
    else => if earlier.is_founder and not later.is_founder { :founder_retired(about) } else { none }
  }
}

data EntryView is Json {
  at: Moment,
  operator: Text?,
  action: format.Flat<Action>,
  members: List<Text>,
}

// Newest first.
fn list(_: Operator, request: Request, wanted: Wanted) -> Page<EntryView> {
  database.read(request, state => {
    rows = state.record.all().reversed()
    page = rows.page(wanted.from, wanted.limit, max_bytes: no_limit, (_, entry) => {
      Entry { at, operator, action, members } = entry
      EntryView { at, operator, action: format.Flat { value: action }, members }
    })

    Page(page)
  })
}
