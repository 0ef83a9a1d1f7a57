// Each member's inbox.
import format
import json { Json }
import server/http { Request, SignedIn }
import server/private_rows { Private }
import server/saved_state { Tx }
import server/verbs { Verbs }
import ./access
import ./news { News }
import ./paging { Page, Wanted }
import ./shelves
import ./state { Notice, State, database }

pub fn add_routes(edit router: http.Router<Text>) { router.read("GET /me/notices", list) }

pub fn send(edit state: State, edit tx: Tx, name: Str, news: News) {
  account = state.account(name)
  id = next_id(state, name)
  notice = Notice { at: tx.now, news, is_about_stranger: shelves.is_about_stranger(state, news) }
  state.notices.insert((name, id), Private(account.id, notice))
  for dropped in shelves.surplus(state, shelves.shelf_for(name, notice)) {
    state.notices.remove((name, dropped))
  }
}

// Each inbox counts its own notices, since an id from `tx.new_id` would show how many other members
// were told just before. The count goes on from an older id of that kind, which has more digits.
fn next_id(state: State, name: Str) -> Text {
  digits = 14
  newest = state.notices.all().under(name).reversed().limit(1).keys()
  (_, id) = newest.first() else return 1.hex(digits)
  count = id.first_bytes(digits).parse_digits(16) else panic("an id is in hex")
  (count + 1).hex(digits)
}

data NoticeView is Json { id: Text, at: Moment, news: format.Flat<News> }

// Newest first.
fn list(caller: SignedIn<Text>, request: Request, wanted: Wanted) -> Page<NoticeView> {
  database.read(request, state => {
    viewer = access.viewer_for(state, caller)
    rows = state.notices.all().under(viewer.name).reversed()
    page = rows.page(wanted.from, wanted.limit, ((_, id), stored) => {
      notice = try viewer.read_notice(stored)
      NoticeView { id, at: notice.at, news: format.Flat { value: notice.news } }
    })

    Page(page)
  })
}
