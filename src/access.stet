// Who may do what. Handlers don't test the caller themselves.
import error
import server/auth
import server/http
import server/members { Member }
import server/private_rows { Private, Reader }
import server/saved_state { Tx }
import server/verbs
import ./actions { Action }
import ./caller_ids { account_id_of, computer_id, key_id_for }
import ./keyring { Holder, Keyring }
import ./state { Account, Notice, State, database, operator_role }

// A route takes no key unless it's added under one of these. "_" stands for a login.
pub const open_to_operator_keys = http.Options { caller_kinds: ["_", "operator_key"] }
pub const open_to_all_keys = http.Options { caller_kinds: ["_", "operator_key", "computer_key"] }

pub fn sign_in(keys: Keyring, request: http.SignInRequest) -> auth.SignIn<Text> {
  holder = keys.holder_of(request.bearer())
    else return members.identify_caller(request, database.members())

  caller = auth.by_hash(request.bearer(), _ => caller_for(holder))
  match holder {
    :operator(_) => auth.restrict_to_routes_of_kind("operator_key", caller)
    :computer => auth.restrict_to_routes_of_kind("computer_key", caller)
  }
}

// An operator's key has the account and the role of their login, so it meets the same checks.
fn caller_for(holder: Holder) -> auth.LookupResult<Text> {
  claim if holder is :computer {
    result is :found(id, role) and id == computer_id and role == 0
  }

  claim if holder is :operator(name) and result is :found(id, role) {
    any operator_named(asked) returned some(member) {
      asked == name and account_id_of(id) == member.id and role == member.role
    }
  }

  match holder {
    :operator(name) => {
      member = operator_named(name) else panic("each key's operator was found at the start")
      :found(key_id_for(member.id), member.role)
    }
    :computer => :found(computer_id, 0)
  }
}

// The server library would give 401 to a key on a route that isn't open to it, as if it were wrong.
pub fn respond_to_error(request: http.Request, failure: error.Error) -> http.Response {
  if failure.cause is :sign_in_refused("kind") {
    refusal = error.forbidden("That key doesn't open this route.", code: "not_allowed")
    return http.coded_errors(request, refusal)
  }

  http.coded_errors(request, failure)
}

// An operator keeps their role while they're suspended, so this finds them then too.
pub fn operator_named(name: Str) -> Member? {
  claim if result is some(member) { member.role >= operator_role }

  account = try database.state().accounts.get(name)
  member = try database.members().get(account.id)
  if member.role >= operator_role { member } else { none }
}

// An operator who isn't suspended. package.stet lets no other module admit a caller by their role,
// so a route that's for operators has to take one of these.
pub check Operator { pub readonly staff: http.Staff<Text> }

pub Operator is verbs.Caller<Text> {
  checks = ["not suspended"]
  role = operator_role

  fn admit(take by: http.Staff<Text>, _given: (), edit _tx: verbs.NoDatabase) -> Operator {
    permit_managing(database.state(), by.id)
    Operator { staff: by }
  }
}

pub fn permit_managing(state: State, operator_id: Str) {
  (_, account) = account_of(state, account_id_of(operator_id))
  if account.suspension is not none { fail refusal_of_suspended() }
}

// The operator may have been suspended since they were admitted, so this checks that again.
pub fn permit_action(state: State, operator_id: Str, action: Action, names: [Text]) {
  permit_managing(state, operator_id)
  ids = names.map(name => error.found(state.accounts.get(name)).id)

  // This always leaves an operator who can undo it.
  if action is :suspended(_) | :incident_opened(_) and ids.has(account_id_of(operator_id)) {
    fail error.conflict("You can't suspend yourself.", code: "own_account")
  }
}

// Who is asking.
pub check Viewer { pub readonly name: Text, reader: Reader, is_operator: Bool, is_suspended: Bool }

pub spec fn Viewer.stands_for(self, caller: http.SignedIn<Text>) -> Bool {
  @reader.owner == account_id_of(caller.id) and @is_operator == (caller.role >= operator_role)
}

pub fn viewer_for(state: State, caller: http.SignedIn<Text>) -> Viewer {
  claim result.stands_for(caller)
  claim state.accounts.row(result.name) is some(account)
    and account.id == account_id_of(caller.id)
    and result.is_suspended == (account.suspension is not none)

  viewer(state, account_id_of(caller.id), caller.role)
}

pub fn Operator.as_viewer(self, state: State) -> Viewer {
  viewer_for(state, http.caller_of_staff(@staff))
}

// The member whom a change is for. They came by a login, since no key opens such a route.
pub fn writer_for(state: State, tx: Tx) -> Viewer {
  claim result.reader.owner == tx.user_id

  viewer(state, tx.user_id, tx.role)
}

fn viewer(state: State, id: Str, role: Int) -> Viewer {
  (name, account) = account_of(state, id)
  Viewer {
    name,
    reader: private_rows.read_as(id),
    is_operator: role >= operator_role,
    is_suspended: account.suspension is not none,
  }
}

fn account_of(state: State, id: Str) -> (Text, Account) {
  state.accounts.find(it => it.id, id) else panic("signing up saves an account")
}

fn refusal_of_suspended() -> error.Error {
  error.forbidden("Your account is suspended.", code: "suspended")
}

// A suspended member may still read, and withdraw their vouches, but may not vouch or use an
// operator's powers.
pub fn Viewer.permit_acting(self) {
  if @is_suspended { fail refusal_of_suspended() }
}

// A member's chains show whom to attack in order to cut them off, so other members can't see them.
// The same people may see why the member is suspended.
pub spec fn Viewer.may_see_support(self, member: Str) -> Bool {
  @name == member or (@is_operator and not @is_suspended)
}

pub fn Viewer.permit_seeing_support(self, member: Str) {
  claim succeeds == @may_see_support(member)

  if @name == member { return }
  @permit_acting()
  if not @is_operator {
    fail error.forbidden("Only that member and the operators may see this.", code: "not_allowed")
  }
}

// Anyone may vouch for anyone, so a vouch gives no right to know why its other end is suspended.
pub fn Viewer.may_see_reason(self, member: Str) -> Bool {
  @name == member or (@is_operator and not @is_suspended)
}

pub fn Viewer.read_notice(self, stored: Private<Notice>) -> Notice? {
  claim (result is not none) == (stored.owner == @reader.owner)

  stored.read(@reader)
}
