// What a notice can say.
import json { Json }
import ./levels { Level }

pub data AboutMember { member: Text }
pub data AboutVouch { sponsor: Text, member: Text }
pub data Reminder { sponsor: Text, member: Text, expires_at: Moment }

// These are stored, and also sent whole.
pub AboutMember is Json
pub AboutVouch is Json

// Something that takes support away, and so may weaken anyone downstream.
pub type Loss =
  | vouch_expired(AboutVouch)
  | vouch_withdrawn(AboutVouch)
  | member_suspended(AboutMember)
  | founder_retired(AboutMember)

pub Loss is Json { tag = :member("type") }

// Whose support was lost, and the member from whom the loss spreads downstream.
pub fn Loss.ends(self) -> (Text, Text) {
  match self {
    :vouch_expired(vouch) | :vouch_withdrawn(vouch) => (vouch.sponsor, vouch.member)
    :member_suspended(about) | :founder_retired(about) => (about.member, about.member)
  }
}

pub data Weakening {
  previous_level: Level,
  level: Level,
  narrows_to: List<Text>,
  nearest_loss: Loss?,
}

pub type News =
  | vouch_expiring(Reminder)
  | vouch_expired(AboutVouch)
  | vouch_withdrawn(AboutVouch)
  | member_suspended(AboutMember)
  | member_reinstated(AboutMember)
  | founder_retired(AboutMember)
  | support_weakened(Weakening)

pub News is Json { tag = :member("type") }

// A notice's `type`.
pub type Kind =
  | vouch_expiring
  | vouch_expired
  | vouch_withdrawn
  | member_suspended
  | member_reinstated
  | founder_retired
  | support_weakened

pub fn News.kind(self) -> Kind {
  match self {
    :vouch_expiring(_) => :vouch_expiring
    :vouch_expired(_) => :vouch_expired
    :vouch_withdrawn(_) => :vouch_withdrawn
    :member_suspended(_) => :member_suspended
    :member_reinstated(_) => :member_reinstated
    :founder_retired(_) => :founder_retired
    :support_weakened(_) => :support_weakened
  }
}

// The sponsor whose vouch or account this is about. A weakening is about its reader.
pub fn News.subject(self) -> Text? {
  match self {
    :vouch_expiring(reminder) => reminder.sponsor
    :vouch_expired(vouch) | :vouch_withdrawn(vouch) => vouch.sponsor
    :member_suspended(about) | :member_reinstated(about) | :founder_retired(about) => about.member
    :support_weakened(_) => none
  }
}

pub fn News.loss(self) -> Loss? {
  match self {
    :vouch_expired(vouch) => :vouch_expired(vouch)
    :vouch_withdrawn(vouch) => :vouch_withdrawn(vouch)
    :member_suspended(about) => :member_suspended(about)
    :founder_retired(about) => :founder_retired(about)
    :vouch_expiring(_) | :member_reinstated(_) | :support_weakened(_) => none
  }
}
