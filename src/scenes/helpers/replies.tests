// Reads lists and notices out of replies.
import json
import server/scenarios { Reply, TestClient }

pub fn names_in(text: Str) -> List<Text> { text.words().map(name => copy name) }

// One field of each of a page's items.
pub fn column(page: Reply, field: Str) -> List<Text> {
  List.filled_by(page.int_at("items.size"), at => page.text_at("items.{at}.{field}"))
}

// Each item of a list in the reply, as the values of those of these fields that it has.
pub fn lines_of(reply: Reply, list: Str, fields: Str) -> List<Text> {
  body = json.parse(reply.body)
  body.at(list).items().map(item => {
    values = fields.words().filter_map(field => item.get(field)?.json())
    values.join(" ").replace(`"`, "")
  })
}

// The names of the fields of an object in the reply.
pub fn fields_at(reply: Reply, path: Str) -> Text {
  json.parse(reply.json_at(path)).root().entries().map(field => field.name).join(" ")
}

// The types of the member's notices, oldest first.
pub fn notice_types(client: TestClient) -> List<Text> {
  inbox = client.get("/me/notices")
  List.filled_by(inbox.int_at("items.size"), at => inbox.text_at("items.{at}.type")).reversed()
}

// Whose vouches the member's notices of this type are about, newest first.
pub fn sponsors_in(client: TestClient, kind: Str) -> List<Text> {
  var sponsors = List<Text>(), from = ""
  loop {
    page = json.parse(client.get("/me/notices?limit=100&from={from}").body)
    for item in page.at("items").items() {
      if item.at("type").text() == kind { sponsors.push(item.at("sponsor").text()) }
    }

    from = page.at("next").opt_text() else return sponsors
  }
}

// Whom the member's notices of this type are about, oldest first.
pub fn subjects_of(client: TestClient, kind: Str) -> List<Text> {
  inbox = client.get("/me/notices?limit=100")
  var subjects = List<Text>()
  for at, each in reverse column(inbox, "type") {
    if each == kind { subjects.push(inbox.text_at("items.{at}.member")) }
  }

  subjects
}
