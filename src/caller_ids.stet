// The ids that callers sign in under. A login has its account's id, and a key has one of its own.

// No account has this id, since theirs are generated and have no colon.
pub const computer_id = "computer:shared"

// The store only accepts an account's id from that member's own session. So an operator's key signs
// in under the same id with this before it. No account's id has a colon.
const key_prefix = "operator-key:"

pub fn key_id_for(account_id: Str) -> Text { key_prefix + account_id }

// The id of the account that a caller acts as, whether they came by a login or by a key.
pub fn account_id_of(caller_id: Str) -> Str { caller_id.trim_prefix(key_prefix) }

claim every id: Text { account_id_of(key_id_for(id)) == id }
claim every id: Text { id.has(':') or account_id_of(id) == id }
