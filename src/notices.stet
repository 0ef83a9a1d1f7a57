// Each member's inbox.
import format
import json { Json }
import server/http { Request, SignedIn }
import server/private_rows { Private }
import server/saved_state { Tx }
import server/verbs { Verbs }
import ./access
import ./history { Outcome }
import ./news { News }
import ./paging { Page, Wanted }
import ./state { Notice, NoticeKey, Shelf, State, Suspension, database }

// A withdrawal can't be refused because an inbox is full, so old notices make room.
const shelf_size = 100

pub fn add_routes(edit router: http.Router<Text>) { router.read("GET /me/notices", list) }

pub fn send(edit state: State, edit tx: Tx, name: Str, news: News) {
  account = state.account(name)
  id = next_id(state, name)
  is_about_stranger = news.subject() is some(subject)
    and (not history.had_support_at_last_review(state, subject)
      or voiding_suspension(state, news, subject) is not none)

  notice = Notice { at: tx.now, news, is_about_stranger }
  state.notices.insert((name, id), Private(account.id, notice))
  for dropped in surplus(state, notice.shelf(name), news) { state.notices.remove((name, dropped)) }
}

// A suspended sponsor has no support, but the news of that suspension is about what they had
// before.
fn voiding_suspension(state: State, news: News, subject: Str) -> Suspension? {
  if news is :member_suspended(_) { none } else { state.accounts.get(subject)?.suspension }
}

data Shelved { id: Text, subject: Text }

// The ids of the notices to drop from the shelf that this news has just gone on. A stranger may
// turn out to have support, so a notice only competes with those whose strangers have turned out
// alike.
fn surplus(state: State, shelf: Shelf, news: News) -> List<Text> {
  if state.notices.all_by(it => it.shelf).under(shelf).count() <= shelf_size { return [] }
  var rivals = Map<Outcome?, List<Shelved>>()
  for row in state.notices.all_by(it => it.shelf).under(shelf) {
    (_, _, source, subject, sent_at) = row.walk_key()
    outcome = if source == "stranger" {
      some(outcome_of(state, news, subject, sent_at))
    } else {
      none
    }

    rivals.get_or_insert(outcome, []).push(Shelved { id: row.key().1, subject })
  }

  rivals.values().flat_map(group => first_to_go(group))
}

fn outcome_of(state: State, news: News, subject: Str, sent_at: Moment) -> Outcome {
  outcome = history.outcome_since(state, subject, sent_at)
  was_suspended = outcome is not :no_support
    and voiding_suspension(state, news, subject) is some(suspension)
    and suspension.since <= sent_at

  if was_suspended { :no_support } else { outcome }
}

// The oldest that have a later notice about the same person go first, so a flood can't push out the
// latest news of anyone. After those, it's just the oldest.
fn first_to_go(rivals: [Shelved]) -> List<Text> {
  if rivals.size <= shelf_size { return [] }
  var subjects = Set<Str>(), latest = List<Str>(), outdated = List<Str>()
  oldest_first = rivals.sorted_by(rival => rival.id[..])
  for rival in reverse oldest_first {
    if subjects.has(rival.subject) { outdated.push(rival.id) } else { latest.push(rival.id) }
    subjects.add(rival.subject)
  }

  (latest + outdated)[shelf_size..].map(id => copy id)
}

// Each inbox counts its own notices, since an id from `tx.new_id` would show how many other members
// were told just before. The count goes on from an older id of that kind, which has more digits.
fn next_id(state: State, name: Str) -> Text {
  digits = 14
  newest = state.notices.all().under(name).reversed().limit(1).keys()
  (_, id) = newest.first() else return 1.hex(digits)
  count = id.first_bytes(digits).parse_digits(16) else panic("an id is in hex")
  (count + 1).hex(digits)
}

data NoticeView is Json { id: Text, at: Moment, news: format.Flat<News> }

// Newest first.
fn list(caller: SignedIn<Text>, request: Request, wanted: Wanted) -> Page<NoticeView> {
  database.read(request, state => {
    viewer = access.viewer_for(state, caller)
    rows = state.notices.all().under(viewer.name).reversed()
    page = rows.page(wanted.from, wanted.limit, ((_, id), stored) => {
      notice = try viewer.read_notice(stored)
      NoticeView { id, at: notice.at, news: format.Flat { value: notice.news } }
    })

    Page(page)
  })
}
