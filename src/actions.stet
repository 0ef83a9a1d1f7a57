// What an operator can do, and what each action does to an account.
import json { Json }
import ./state { Account, Hold, Reason, Suspension }

pub data Grounds { reason: Reason }
pub data Opening { incident: Int, reason: Reason }
pub data Closing { incident: Int }

// These are stored, and also sent whole.
pub type Action =
  | founder_named
  | founder_retired
  | suspended(Grounds)
  | reinstated
  | incident_opened(Opening)
  | incident_closed(Closing)

pub Action is Json { tag = :member("action") }

pub fn Action.applied_to(self, account: Account, now: Moment) -> Account {
  claim if self is :incident_opened(opening) {
    result.holds().has(:incident(opening.incident))
      and every hold in account.holds() { result.holds().has(hold) }
  }

  // A closing lifts its own hold, and never frees someone whom something else still holds.
  claim if self is :incident_closed(closing) {
    every hold: Hold {
      result.holds().has(hold)
        == (account.holds().has(hold) and hold != :incident(closing.incident))
    }
  }

  // Nothing else frees a member but a reinstatement.
  claim match self {
    :founder_named | :founder_retired => result.suspension == account.suspension
    :suspended(_) | :incident_opened(_) => result.suspension is not none
    :reinstated => result.suspension is none
    :incident_closed(_) => true
  }

  claim result.is_founder
    == (self is :founder_named or (account.is_founder and self is not :founder_retired))
  claim if result.suspension is some(later) { later.since == (account.suspension?.since else now) }

  holds = account.holds()
  match self {
    :founder_named => Account { ..account, is_founder: true }
    :founder_retired => Account { ..account, is_founder: false }
    :suspended(grounds) => {
      incidents = holds.filter(hold => hold is :incident(_))
      held_by(account, incidents + [Hold.single(grounds.reason)], now)
    }
    :reinstated => held_by(account, [], now)
    :incident_opened(opening) => held_by(account, holds + [Hold.incident(opening.incident)], now)
    :incident_closed(closing) => {
      held_by(account, holds.filter(hold => hold != :incident(closing.incident)), now)
    }
  }
}

fn held_by(account: Account, take holds: List<Hold>, now: Moment) -> Account {
  if holds.is_empty() { return Account { ..account, suspension: none } }
  Account { ..account, suspension: Suspension { since: account.suspension?.since else now, holds } }
}
