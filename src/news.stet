// What a notice can say.
import json { Json }

pub data AboutMember { member: Text }
pub data AboutVouch { sponsor: Text, member: Text }
pub data Reminder { sponsor: Text, member: Text, expires_at: Moment }

pub type News =
  | vouch_expiring(Reminder)
  | vouch_expired(AboutVouch)
  | vouch_withdrawn(AboutVouch)
  | member_suspended(AboutMember)
  | member_reinstated(AboutMember)
  | founder_retired(AboutMember)

pub News is Json { tag = :member("type") }

pub fn News.kind(self) -> Text {
  match self {
    :vouch_expiring(_) => "vouch_expiring"
    :vouch_expired(_) => "vouch_expired"
    :vouch_withdrawn(_) => "vouch_withdrawn"
    :member_suspended(_) => "member_suspended"
    :member_reinstated(_) => "member_reinstated"
    :founder_retired(_) => "founder_retired"
  }
}
