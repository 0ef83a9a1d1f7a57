// Which notices a full inbox drops. Anyone can bring about a notice, by withdrawing a vouch, so
// strangers mustn't be able to push out the news of a real sponsor.
//
// 1. A notice goes on a shelf as it's sent, and stays there (`shelf_for`).
// 2. It only competes for room with its rivals. Those are the rest of its shelf or, on a shelf for
//    strangers, the notices whose sponsors have turned out alike (`outcome_of`).
// 3. If there are over 100 rivals, outdated notices go first, and then the oldest (`first_to_go`).
import ./history
import ./news { Kind, News }
import ./state { Notice, State }

// A withdrawal can't be refused because an inbox is full, so old notices make room.
const max_rivals = 100

// Whom a notice is about: its reader or a vouch that they gave, a sponsor who had support, or a
// sponsor who had none.
pub type Topic = own | sponsor | stranger

pub data Shelf { inbox: Text, kind: Kind, topic: Topic }

pub fn shelf_for(inbox: Str, notice: Notice) -> Shelf {
  is_own = (notice.news.subject() else inbox) == inbox
  topic: Topic = if is_own { :own } else if notice.is_about_stranger { :stranger } else { :sponsor }
  Shelf { inbox, kind: notice.news.kind(), topic }
}

// How the shelf's keys begin in `NoticeIndexes`, where a key can't hold a case.
pub fn Shelf.key(self) -> (Text, Text, Text) { (@inbox, @kind.name, @topic.name) }

// Whether this news is about a sponsor who has no support, as far as is known now.
pub fn is_about_stranger(state: State, news: News) -> Bool {
  sponsor = news.subject() else return false
  history.last_seen(state, sponsor) is not :supported
    or stopped_since(state, sponsor, news.kind()) is not none
}

// When the sponsor's suspension began, if it counts against this kind of news. It takes their
// support at once, with no review, but the news of the suspension is about what they had before.
fn stopped_since(state: State, sponsor: Str, kind: Kind) -> Moment? {
  if kind is :member_suspended { none } else { state.accounts.get(sponsor)?.suspension?.since }
}

// What has become of a sponsor who counted as a stranger when a notice was sent.
type Outcome =
  | has_gained     // A review has found support for them since, and they weren't suspended then.
  | awaits_review  // They had support until a suspension, which has just ended.
  | still_a_stranger

fn outcome_of(state: State, sponsor: Str, kind: Kind, sent_at: Moment) -> Outcome {
  has_gained = history.has_gained_since(state, sponsor, sent_at)
    and not (stopped_since(state, sponsor, kind) is some(since) and since <= sent_at)

  if has_gained { return :has_gained }
  is_back = history.last_seen(state, sponsor) is not :no_support
    and state.account(sponsor).suspension is none

  if is_back { :awaits_review } else { :still_a_stranger }
}

data Shelved { id: Text, subject: Text }

// The ids of the notices that the shelf has no room for.
pub fn surplus(state: State, shelf: Shelf) -> List<Text> {
  key = shelf.key()
  if state.notices.all_by(it => it.shelf).under(key).count() <= max_rivals { return [] }
  var rivals = Map<Outcome?, List<Shelved>>()
  for row in state.notices.all_by(it => it.shelf).under(key) {
    (_, _, _, subject, sent_at) = row.walk_key()
    outcome = if shelf.topic is :stranger {
      some(outcome_of(state, subject, shelf.kind, sent_at))
    } else {
      none
    }

    rivals.get_or_insert(outcome, []).push(Shelved { id: row.key().1, subject })
  }

  rivals.values().flat_map(group => first_to_go(group))
}

// The oldest that have a later notice about the same person go first, so a flood can't push out the
// latest news of anyone. After those, it's just the oldest.
fn first_to_go(rivals: [Shelved]) -> List<Text> {
  if rivals.size <= max_rivals { return [] }
  var subjects = Set<Str>(), latest = List<Str>(), outdated = List<Str>()
  oldest_first = rivals.sorted_by(rival => rival.id[..])
  for rival in reverse oldest_first {
    if subjects.has(rival.subject) { outdated.push(rival.id) } else { latest.push(rival.id) }
    subjects.add(rival.subject)
  }

  (latest + outdated)[max_rivals..].map(id => copy id)
}
