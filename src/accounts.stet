// Signing up, logging in and out, and changing a password.
import error
import json { Json }
import logging
import settings
import server/account { Password }
import server/http { Anyone, NoLimit, Request, Response, SignedIn }
import server/members
import server/verbs { Verbs }
import ./access
import ./reserved_names
import ./state { Account, database, operator_role }

pub fn add_routes(edit router: http.Router<Text>) {
  router.write("POST /logout", log_out)

  // These hash a password, so they get a longer time limit. server/members limits their rates.
  router.with(members.slow, group => {
    group.write("POST /join", join)
    group.write("POST /login", log_in)
    group.write("PUT /me/password", change_password)
  })
}

// A name is also a login on the shared computer, and can't pass for another by a foreign letter.
fn is_login_name(name: Str) -> Bool {
  1 <= name.size <= 32
    and name[0] is 'a'..='z'
    and name.bytes.all(byte => byte is 'a'..='z' | '0'..='9' | '_' | '-')
}

expect is_login_name("a") and is_login_name("ann_2-b") and is_login_name("a".repeat(32))
expect not ["", "Ann", "2b", "-rf", "a b", "a/b", "änn"].any(name => is_login_name(name))
expect not is_login_name("a".repeat(33))

fn check_name(name: Str) {
  if not is_login_name(name) {
    fail error.bad_request(
      "A name is 1 to 32 of a-z, 0-9, _ and -, and begins with a letter.",
      code: "bad_name",
    )
  }
}

fn check_not_reserved(name: Str) {
  if reserved_names.is_reserved(name) {
    fail error.conflict("That name is reserved.", code: "name_reserved")
  }
}

// Adds the operator whom the settings name. An account that has that name is left alone.
pub fn add_operator() {
  if settings.text("OPERATOR_NAME") is some(name)
      and database.members().by_name(name.trim()) is some(member) {
    if access.operator_named(member.name) is none {
      logging.warn("OPERATOR_NAME added no operator, since a member already has that name")
    } else {
      logging.warn("OPERATOR_PASSWORD wasn't used. PUT /me/password changes an operator's password")
    }

    return
  }

  members.add_admin_from_env_with(
    "OPERATOR_NAME",
    "OPERATOR_PASSWORD",
    database,
    operator_role,
    (draft, operator) => {
      check_name(operator.name)
      draft.state.accounts.insert(operator.name, Account { id: operator.id })
    },
  )
}

data Credentials is Json { name: Text, password: Password }

// server/members adds the session's token to this.
data Session is Json { name: Text }

fn join(_: Anyone<NoLimit>, request: Request, given: Credentials) -> Response {
  check_name(given.name)
  check_not_reserved(given.name)  // This comes before server/members can say that it's taken.
  login = members.Login(given.name, given.password)
  members.sign_up_and_log_in(request, login, database, (draft, member) => {
    check_not_reserved(member.name)  // The rule in rules.stet is about the name that's saved.
    draft.state.accounts.insert(member.name, Account { id: member.id })
    http.json_of(201, Session { name: member.name })
  })
}

fn log_in(_: Anyone<NoLimit>, request: Request, given: Credentials) -> Response {
  members.log_in(request, members.Login(given.name, given.password), database, (_, member) => {
    http.json_of(200, Session { name: member.name })
  })
}

fn log_out(caller: SignedIn<Text>, request: Request) -> Response {
  members.log_out(request, caller, database)
}

data PasswordChange is Json { old_password: Password, password: Password }

fn change_password(caller: SignedIn<Text>, request: Request, given: PasswordChange) -> Response {
  members.new_password(
    request,
    caller,
    given.old_password,
    given.password,
    database,
    (_, member) => { http.json_of(200, Session { name: member.name }) },
  )
}
