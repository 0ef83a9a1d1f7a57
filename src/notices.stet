// Each member's inbox.
import format
import json { Json }
import server/http { Request, SignedIn }
import server/private_rows { Private }
import server/saved_state { Tx }
import server/verbs { Verbs }
import ./access
import ./news { News }
import ./paging { Page, Wanted }
import ./state { Notice, NoticeKey, Shelf, State, database }

// A withdrawal can't be refused because an inbox is full, so old notices make room.
const shelf_size = 100

pub fn add_routes(edit router: http.Router<Text>) { router.read("GET /me/notices", list) }

pub fn send(edit state: State, edit tx: Tx, name: Str, news: News) {
  account = state.account(name)
  id = next_id(state, name)
  is_about_stranger = news.subject() is some(subject) and not state.summaries.has(subject)
  notice = Notice { at: tx.now, news, is_about_stranger }
  shelf = notice.shelf(name)
  state.notices.insert((name, id), Private(account.id, notice))
  if surplus(state, shelf) is some(key) { state.notices.remove(key) }
}

// The notice to drop if the shelf has too many. That's the oldest that has a later one about the
// same person, so a flood can't push out the latest news of anyone. Otherwise it's just the oldest.
fn surplus(state: State, shelf: Shelf) -> NoticeKey? {
  if state.notices.all_by(it => it.shelf).under(shelf).count() <= shelf_size { return none }
  var latest = Map<Text, NoticeKey>(), outdated = List<NoticeKey>()
  for row in state.notices.all_by(it => it.shelf).under(shelf) {
    (_, _, _, subject) = row.walk_key()
    if latest.get(subject) is some(earlier) { outdated.push(earlier) }
    latest[subject] = row.key()
  }

  outdated.min() else latest.values().min()
}

// Each inbox counts its own notices, since an id from `tx.new_id` would show how many other members
// were told just before. The count goes on from an older id of that kind, which has more digits.
fn next_id(state: State, name: Str) -> Text {
  digits = 14
  newest = state.notices.all().under(name).reversed().limit(1).keys()
  (_, id) = newest.first() else return 1.hex(digits)
  count = id.first_bytes(digits).parse_digits(16) else panic("an id is in hex")
  (count + 1).hex(digits)
}

data NoticeView is Json { id: Text, at: Moment, news: format.Flat<News> }

// Newest first.
fn list(caller: SignedIn<Text>, request: Request, wanted: Wanted) -> Page<NoticeView> {
  database.read(request, state => {
    viewer = access.viewer_for(state, caller)
    rows = state.notices.all().under(viewer.name).reversed()
    page = rows.page(wanted.from, wanted.limit, ((_, id), stored) => {
      notice = try viewer.read_notice(stored)
      NoticeView { id, at: notice.at, news: format.Flat { value: notice.news } }
    })

    Page(page)
  })
}
