// Who may do what. Handlers don't test the caller themselves.
import error
import server/http
import server/members { Member }
import server/private_rows { Private, Reader }
import server/saved_state { Tx }
import server/verbs
import ./state { Account, Notice, State, database, operator_role }

// An operator keeps their role while they're suspended, so this finds them then too.
pub fn operator_named(name: Str) -> Member? {
  claim if result is some(member) { member.role >= operator_role }

  account = try database.state().accounts.get(name)
  member = try database.members().get(account.id)
  if member.role >= operator_role { member } else { none }
}

// An operator who isn't suspended. package.stet lets no other module admit a caller by their role,
// so a route that's for operators has to take one of these.
pub check Operator { pub readonly staff: http.Staff<Text> }

pub Operator is verbs.Caller<Text> {
  checks = ["not suspended"]
  role = operator_role

  fn admit(take by: http.Staff<Text>, _given: (), edit _tx: verbs.NoDatabase) -> Operator {
    (_, account) = account_of(database.state(), by.id)
    if account.suspension is not none { fail refusal_of_suspended() }
    Operator { staff: by }
  }
}

// Who is asking.
pub check Viewer { pub readonly name: Text, reader: Reader, is_operator: Bool, is_suspended: Bool }

pub spec fn Viewer.stands_for(self, caller: http.SignedIn<Text>) -> Bool {
  @reader.owner == caller.id and @is_operator == (caller.role >= operator_role)
}

pub fn viewer_for(state: State, caller: http.SignedIn<Text>) -> Viewer {
  claim result.stands_for(caller)
  claim state.accounts.row(result.name) is some(account)
    and account.id == caller.id
    and result.is_suspended == (account.suspension is not none)

  viewer(state, caller.id, caller.role)
}

// Who a change is for.
pub fn writer_for(state: State, tx: Tx) -> Viewer {
  claim result.reader.owner == tx.user_id

  viewer(state, tx.user_id, tx.role)
}

fn viewer(state: State, id: Str, role: Int) -> Viewer {
  (name, account) = account_of(state, id)
  Viewer {
    name,
    reader: private_rows.read_as(id),
    is_operator: role >= operator_role,
    is_suspended: account.suspension is not none,
  }
}

fn account_of(state: State, id: Str) -> (Text, Account) {
  state.accounts.find(it => it.id, id) else panic("signing up saves an account")
}

fn refusal_of_suspended() -> error.Error {
  error.forbidden("Your account is suspended.", code: "suspended")
}

// A suspended member may still read, and withdraw their vouches, but may not vouch or use an
// operator's powers.
pub fn Viewer.permit_acting(self) {
  if @is_suspended { fail refusal_of_suspended() }
}

// A member's chains show whom to attack in order to cut them off, so other members can't see them.
pub spec fn Viewer.may_see_support(self, member: Str) -> Bool {
  @name == member or (@is_operator and not @is_suspended)
}

pub fn Viewer.permit_seeing_support(self, member: Str) {
  claim succeeds == @may_see_support(member)

  if @name == member { return }
  @permit_acting()
  if not @is_operator {
    fail error.forbidden("Only that member and the operators may see this.", code: "not_allowed")
  }
}

pub fn Viewer.read_notice(self, stored: Private<Notice>) -> Notice? {
  claim (result is not none) == (stored.owner == @reader.owner)

  stored.read(@reader)
}
