// These tests run the real server on a simulated network, disk and clock.
import json
import server/scenarios { TestClient, anonymous, as_user, kill, start }

fn with_server(scenario: fn()) { scenarios.run(main, scenario) }

fn credentials(name: Str) -> Text {
  json.object().put("name", name).put("password", "{name} password").finish()
}

fn sign_up(name: Str) -> TestClient {
  as_user(name).with_login(anonymous().post("/join", credentials(name)))
}

fn log_in(name: Str) -> TestClient {
  as_user(name).with_login(anonymous().post("/login", credentials(name)))
}

test "an account survives a crash, and its name can't be taken" with scenarios {
  with_server(() => {
    _ = sign_up("ann")
    kill()
    start([])
    expect log_in("ann").get("/me").text_at("name") == "ann"
    expect anonymous().post("/join", credentials("ann")).status() == 409
    expect anonymous().post("/join", credentials("Ann")).text_at("error") == "bad_name"
    expect anonymous().get("/me").status() == 401
  })
}

test "logging out ends one session, and a new password ends them all" with scenarios {
  with_server(() => {
    (first, second, third) = (sign_up("ann"), log_in("ann"), log_in("ann"))
    expect first.post("/logout", "").status() == 204
    expect first.get("/me").status() == 401 and second.get("/me").status() == 200

    reply = second.put("/me/password", `{"old_password":"ann password","password":"a better one"}`)
    expect third.get("/me").status() == 401
    expect as_user("ann").with_login(reply).get("/me").status() == 200
  })
}
