// What an operator can do, and what each action does to an account.
import json { Json }
import ./state { Account, Reason, Suspension }

pub data Grounds { reason: Reason }

// These are stored, and also sent whole.
pub type Action = founder_named | founder_retired | suspended(Grounds) | reinstated
pub Action is Json { tag = :member("action") }

pub fn Action.applied_to(self, account: Account, now: Moment) -> Account {
  match self {
    :founder_named => Account { ..account, is_founder: true }
    :founder_retired => Account { ..account, is_founder: false }
    :suspended(grounds) => {
      since = account.suspension?.since else now
      Account { ..account, suspension: Suspension { reason: grounds.reason, since } }
    }
    :reinstated => Account { ..account, suspension: none }
  }
}
