// The stored data. Its part rules.stet has the rules that every change to it follows.
part rules

import server/jobs
import server/private_rows { Private }
import server/saved_state { Tx }
import server/store
import ./actions { Action }
import ./caller_ids { account_id_of }
import ./levels { Level }
import ./news { Loss, News }
import ./reserved_names
import ./shelves

pub const operator_role = 1
pub const vouch_lifetime = 24h * 180
const expiry_warning = 24h * 14
pub const max_vouches_given = 100

pub type Reason = Text where 1 <= it.size <= 1_000

// Something that keeps a member suspended.
pub type Hold = single(Reason) | incident(id: Int)

// `holds` are in the order that they were given, and the suspension ends when none is left.
pub data Suspension { since: Moment, holds: List<Hold> } where not holds.is_empty()

pub Suspension is store.Row {
  version = 2

  fn upgrade(take old: SuspensionV1) -> Suspension {
    Suspension { since: old.since, holds: [:single(old.reason)] }
  }
}

// A suspension as it was saved before there were incidents.
data SuspensionV1 { reason: Reason, since: Moment }
pub SuspensionV1 is store.Row

// `id` is the one that sign-in knows the member by.
pub data Account { id: Text, is_founder: Bool = false, suspension: Suspension? = none }

pub fn Account.holds(self) -> List<Hold> { @suspension?.holds else [] }

pub data AccountIndexes {
  id: store.Index<Text>,
  active_founders: store.Index<Text>,
  suspended: store.Index<Text>,
}

pub AccountIndexes is store.Indexes<Text, Account> {
  fn add_keys(edit self, name: Text, account: Account) {
    @id.add_unique(account.id)
    if account.suspension is not none {
      @suspended.add(name)
    } else if account.is_founder {
      @active_founders.add(name)
    }
  }
}

// The sponsor's name, and then the name of the member whom they vouch for.
pub type VouchKey = (Text, Text)

// Who is told of a vouch's expiry.
pub type Audience = nobody | member | both

// `reminded` is none until the reminder comes due, and then says who has had it.
pub data Vouch { expires_at: Moment, reminded: Audience? = none }

pub Vouch is store.Row {
  version = 2

  fn upgrade(take old: VouchV1) -> Vouch {
    reminded = if old.is_reminder_sent { some(old.reminded) } else { none }
    Vouch { expires_at: old.expires_at, reminded }
  }
}

// A vouch as it was saved before. The oldest have no `reminded`, since both ends were always told.
data VouchV1 { expires_at: Moment, is_reminder_sent: Bool = false, reminded: Audience = :both }
pub VouchV1 is store.Row

pub fn Vouch.is_live(self, now: Moment) -> Bool { now < @expires_at }

pub data VouchIndexes { member: store.Index<Text>, due: store.Due }

pub VouchIndexes is store.Indexes<VouchKey, Vouch> {
  fn add_keys(edit self, key: VouchKey, vouch: Vouch) {
    @member.add(key.1)
    @due.add(
      if vouch.reminded is none { vouch.expires_at - expiry_warning } else { vouch.expires_at }
    )
  }
}

// The name of the member whom a notice is for, and its id.
pub type NoticeKey = (Text, Text)

// A stranger is someone who had no support, as far as was known when the notice was sent.
pub data Notice { at: Moment, news: News, is_about_stranger: Bool = false }

// This finds a notice by its shelf, and then its subject and its time.
pub data NoticeIndexes { shelf: store.Index<(Text, Text, Text, Text, Moment)> }

pub NoticeIndexes is store.Indexes<NoticeKey, Private<Notice>> {
  fn add_keys(edit self, key: NoticeKey, stored: Private<Notice>) {
    notice = stored.read_for_index(@shelf)
    (inbox, kind, topic) = shelves.shelf_for(key.0, notice).key()
    @shelf.add((inbox, kind, topic, notice.news.subject() else inbox, notice.at))
  }
}

// News of one member, and the names of those who are still to be told.
pub data Announcement { news: News, readers: List<Text> }

// A member's support as of the last review, for the next one to compare with. It never decides what
// they may do. `narrows_to` may be only the nearest of their bottlenecks.
pub data Summary {
  level: Level,
  narrows_to: List<Text>,
  bottleneck_count: Size,
  is_set_aside: Bool = false,  // They're suspended, and this is what they had before.
}

pub fn Summary.has_support(self) -> Bool { not @level.is_below(:vouched) }

// The latest time that a review found support for a member who had none at the review before.
// `catch_up_at` is when to send any reminders that were held back for want of that support.
pub data Gain { at: Moment, catch_up_at: Moment? }

pub data GainIndexes { due: store.Due }

pub GainIndexes is store.Indexes<Text, Gain> {
  fn add_keys(edit self, _name: Text, gain: Gain) { @due.add(gain.catch_up_at) }
}

// Its members' accounts say whom it still holds. If that's nobody, it's closed.
pub data Incident {
  operator: Text,
  opened_at: Moment,
  reason: Reason,
  until: Moment? = none,
  members: List<Text>,
  has_timer_run: Bool = false,
}

pub fn Incident.is_due(self, now: Moment) -> Bool { @until is some(until) and until <= now }

pub data IncidentIndexes { due: store.Due }

pub IncidentIndexes is store.Indexes<Int, Incident> {
  fn add_keys(edit self, _id: Int, incident: Incident) {
    // A change's time is in whole milliseconds, and `until` may be finer.
    if not incident.has_timer_run { @due.add(incident.until?.round_up(1ms)) }
  }
}

// An entry in the record. `members` are those whose accounts the action changed.
pub data Entry { at: Moment, operator: Text?, action: Action, members: List<Text> }

pub data Reviews {}
pub Reviews is jobs.Queue { name = "reviews" }

// Rows refer to members by name. A name never changes, and never passes to someone else.
pub type State {
  pub accounts: store.Table<Text, Account, store.InMemory, AccountIndexes> = store.Table(),
  pub vouches: store.Table<VouchKey, Vouch, store.InMemory, VouchIndexes> = store.Table(),
  pub notices: store.Table<NoticeKey, Private<Notice>, store.InMemory, NoticeIndexes> =
    store.Table(),
  pub incidents: store.Table<Int, Incident, store.InMemory, IncidentIndexes> = store.Table(),
  pub record: store.Table<Int, Entry> = store.Table(),  // Its entries are numbered from 0.
  pub summaries: store.Table<Text, Summary> = store.Table(),
  pub gains: store.Table<Text, Gain, store.InMemory, GainIndexes> = store.Table(),
  pub unreviewed_losses: store.Table<Text, Loss> = store.Table(),
  pub revision: Int = 0,  // This counts the changes that may affect someone's support.

  // These are kept by the member whom they're about, and then in the order that they were made.
  pub unsent_announcements: store.Table<(Text, Text), Announcement> = store.Table(),

  // The fingerprint of the network that `summaries` describes, or none if a review is half saved.
  pub reviewed_network: [u8; 32]? = none,
}

pub State is store.Tables

pub fn State.account(self, name: Str) -> Account {
  @accounts.get(name) else panic("accounts are never deleted")
}

pub fn State.incident(self, id: Int) -> Incident {
  @incidents.get(id) else panic("incidents are never deleted")
}

// The name of the account that a caller acts as. A job has none.
pub fn State.name_of(self, caller_id: Str) -> Text? {
  @accounts.find(it => it.id, account_id_of(caller_id))?.0
}

pub const database = saved_state.Database<State>.new()
