// Reads lists and notices out of replies.
import json
import server/scenarios { Reply, TestClient }

pub fn names_in(text: Str) -> List<Text> { text.words().map(name => copy name) }

// One field of each of a page's items.
pub fn column(page: Reply, field: Str) -> List<Text> {
  List.filled_by(page.int_at("items.size"), at => page.text_at("items.{at}.{field}"))
}

// Each item of a list in the reply, as the values of those of these fields that it has.
pub fn lines_of(reply: Reply, list: Str, fields: Str) -> List<Text> {
  body = json.parse(reply.body)
  body.at(list).items().map(item => {
    values = fields.words().filter_map(field => item.get(field)?.json())
    values.join(" ").replace(`"`, "")
  })
}

// The names of the fields of an object in the reply.
pub fn fields_at(reply: Reply, path: Str) -> Text {
  json.parse(reply.json_at(path)).root().entries().map(field => field.name).join(" ")
}

// The fields of a vouch that has no suspension beside it.
pub const plain_vouch = "sponsor member expires_at"

// `subject` is the sponsor whose vouch a notice is about, or the member whose account it's about.
data Heard { kind: Text, subject: Text? }

// All of the member's notices, oldest first.
fn inbox_of(client: TestClient) -> List<Heard> {
  var inbox = List<Heard>(), from = ""
  loop {
    page = json.parse(client.get("/me/notices?limit=100&from={from}").body)
    for item in page.at("items").items() {
      kind = item.at("type").text()
      subject = item.at(if kind.starts_with("vouch_") { "sponsor" } else { "member" }).opt_text()
      inbox.push(Heard { kind, subject })
    }

    from = page.at("next").opt_text() else return inbox.reversed()
  }
}

// The types of the member's notices, oldest first.
pub fn notice_types(client: TestClient) -> List<Text> { inbox_of(client).map(heard => heard.kind) }

// Whom the member's notices of this type are about, oldest first.
pub fn subjects_of(client: TestClient, kind: Str) -> List<Text> {
  notices = inbox_of(client).filter(heard => heard.kind == kind)
  notices.map(heard => heard.subject else panic("this type of notice names somebody"))
}
