// Joining, logging in, reserved names and the operator whom the settings add.
import server/scenarios { anonymous, as_user, checkpoint, kill, start }
import ./helpers/communities { community }
import ./helpers/setup {
  add_second_operator, let_review_finish, log_in, password_of, sign_up, try_joining, try_logging_in,
  with_server, with_settings,
}

test "an account survives a crash, and its name can't be taken" with scenarios {
  with_server(() => {
    _ = sign_up("ann")
    kill()
    start([])
    expect log_in("ann").get("/me").text_at("name") == "ann"
    expect try_joining("ann").status() == 409
    expect try_joining("Ann").text_at("error") == "bad_name"
    expect anonymous().get("/me").status() == 401
  })
}

test "logging out ends one session, and a new password ends them all" with scenarios {
  with_server(() => {
    (first, second, third) = (sign_up("ann"), log_in("ann"), log_in("ann"))
    expect first.post("/logout", "").status() == 204
    expect first.get("/me").status() == 401 and second.get("/me").status() == 200

    reply = second.put("/me/password", `{"old_password":"ann password","password":"a better one"}`)
    expect third.get("/me").status() == 401
    expect as_user("ann").with_login(reply).get("/me").status() == 200
  })
}

test "a wrong old password changes nothing" with scenarios {
  with_server(() => {
    fay = sign_up("fay")
    reply = fay.put("/me/password", `{"old_password":"a wrong one","password":"a better one"}`)
    expect reply.status() == 403 and reply.text_at("error") == "bad_password"
    expect fay.get("/me").status() == 200
    expect try_logging_in("fay", password_of("fay")).status() == 200
    expect try_logging_in("fay", "a better one").status() == 401
  })
}

test "nobody joins under a reserved name, and only whole names match" with scenarios {
  with_settings(["RESERVED_NAMES=git, backup"], () => {
    for name in "root admin nobody www-data daemon postmaster git backup".words() {
      reply = try_joining(name)
      expect reply.status() == 409 and reply.text_at("error") == "name_reserved"
      expect try_logging_in(name, password_of(name)).status() == 401
    }

    for name in "rooted git2 www gi my-admin".words() { expect try_joining(name).status() == 201 }
  })
}

// Restarts the server, and returns its warnings about reserved names, or about something else.
fn warnings_of_start(settings: [Text], about: Str = "reserved name") -> List<Text> {
  since = checkpoint()
  start(settings)
  since.log_lines().filter(line => line.contains(about))
}

test "reserving a name takes nothing from its account, and each start warns of it" with scenarios {
  with_settings(["RESERVED_NAMES=git,backup"], () => {
    people = community("fay", "ann", "fay>ann")
    before = people.named("fay").get("/me").body
    for _ in 0..2 {
      warnings = warnings_of_start(["RESERVED_NAMES=fay"])
      expect warnings.size == 1 and warnings[0].contains("fay")
    }

    expect log_in("fay").get("/me").body == before and people.level("fay") == "founder"
    people.vouch("fay", "ann")
    people.vouch("ann", "fay")
    people.suspend("fay")
    people.reinstate("fay")
    expect try_joining("fay").text_at("error") == "name_reserved"
    expect try_joining("root").text_at("error") == "name_reserved"
    expect try_joining("git").status() == 201
  })
}

test "an operator may have a reserved name" with scenarios {
  with_server(() => {
    warnings = warnings_of_start(["OPERATOR_NAME=root", "OPERATOR_PASSWORD=root password"])
    expect warnings.size == 1 and warnings[0].contains("root")
    expect log_in("root").put("/founders/op", "").status() == 204
  })
}

test "a start warns that it didn't use a new password, or didn't add an operator" with scenarios {
  with_settings([], autostart: false, () => {
    since = checkpoint()
    expect warnings_of_start([], about: "OPERATOR_").is_empty()
    fay = sign_up("fay")

    unused = warnings_of_start(["OPERATOR_PASSWORD=a new secret"], about: "OPERATOR_")
    expect unused.size == 1 and unused[0].contains("OPERATOR_PASSWORD")
    expect unused[0].contains("PUT /me/password")
    expect try_logging_in("op", "op password").status() == 200
    expect try_logging_in("op", "a new secret").status() == 401

    not_added = warnings_of_start(["OPERATOR_NAME=fay"], about: "OPERATOR_")
    expect not_added.size == 1 and not_added[0].contains("OPERATOR_NAME added no operator")
    expect fay.get("/actions").status() == 403
    expect not since.was_logged("op password") and not since.was_logged("a new secret")
  })
}

test "a start either adds the operator whom it's given, or says once why it didn't" with scenarios {
  (name, password) = (each("op", "op2", "fay", "ann", "new"), each("a new secret", "short", ""))
  spelling: Text = each(name, name.upper_ascii(), " {name} ")
  with_server(() => {
    add_second_operator()
    people = community("fay", "ann", "")
    for suspect in ["op2", "ann"] { people.suspend(suspect) }
    let_review_finish()
    (since, accounts) = (checkpoint(), scenarios.stored_rows("accounts"))
    settings = ["OPERATOR_NAME={spelling}", "OPERATOR_PASSWORD={password}"]
    start(settings)
    warnings = since.log_lines().filter(line => line.lower_ascii().contains("warn"))
    expect not since.was_logged("a new secret")

    login = try_logging_in(name, "a new secret")
    if name == "new" and warnings.is_empty() {
      expect as_user(name).with_login(login).get("/actions").status() == 200
      return
    }

    expect warnings.size == 1 and login.status() == 401
    expect scenarios.stored_rows("accounts") == accounts
    if name == "new" { return }
    expect warnings[0].contains("OPERATOR_PASSWORD wasn't used") == (name is "op" | "op2")
    expect warnings[0].contains("OPERATOR_NAME added no operator") == (name is "fay" | "ann")
    expect log_in(name).get("/actions").status() == if name == "op" { 200 } else { 403 }
  })
}
