// Each member's inbox.
import format
import json { Json }
import server/http { Request, SignedIn }
import server/private_rows { Private }
import server/saved_state { Tx }
import server/verbs { Verbs }
import ./access
import ./news { News }
import ./paging { Page, Wanted }
import ./state { Notice, State, database }

// A withdrawal can't be refused because an inbox is full, so old notices make room. The limit is
// for each kind, so that a stranger who keeps vouching and withdrawing can't push out other news.
const kept_of_each_kind = 100

pub fn add_routes(edit router: http.Router<Text>) { router.read("GET /me/notices", list) }

pub fn send(edit state: State, edit tx: Tx, name: Str, news: News) {
  account = state.accounts.get(name) else panic("accounts are never deleted")
  id = next_id(state, name)
  state.notices.insert((name, id), Private(account.id, Notice { at: tx.now, news }))

  kind: (Text, Text) = (name, news.kind())
  if state.notices.count_by(it => it.kind, kind) > kept_of_each_kind {
    oldest = state.notices.all_with_key(it => it.kind, kind).limit(1).keys()[0]
    state.notices.remove(oldest)
  }
}

// Each inbox counts its own notices, since an id from `tx.new_id` would show how many other members
// were told just before. The count goes on from an older id of that kind, which has more digits.
fn next_id(state: State, name: Str) -> Text {
  digits = 14
  newest = state.notices.all().under(name).reversed().limit(1).keys()
  (_, id) = newest.first() else return 1.hex(digits)
  count = id.first_bytes(digits).parse_digits(16) else panic("an id is in hex")
  (count + 1).hex(digits)
}

data NoticeView is Json { id: Text, at: Moment, news: format.Flat<News> }

// Newest first.
fn list(caller: SignedIn<Text>, request: Request, wanted: Wanted) -> Page<NoticeView> {
  database.read(request, state => {
    viewer = access.viewer_for(state, caller)
    rows = state.notices.all().under(viewer.name).reversed()
    page = rows.page(wanted.from, wanted.limit, ((_, id), stored) => {
      notice = try viewer.read_notice(stored)
      NoticeView { id, at: notice.at, news: format.Flat { value: notice.news } }
    })

    Page(page)
  })
}
