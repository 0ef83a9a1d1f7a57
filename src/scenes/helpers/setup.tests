// Starts the real server on a simulated network, disk and clock, and signs in to it.
import json
import server/scenarios { Reply, TestClient, anonymous, as_user, checkpoint, kill, start, wait }
import ../../main

const operator_settings: [Str] = ["OPERATOR_NAME=op", "OPERATOR_PASSWORD=op password"]

// The first is as short as a key may be.
pub const op_key = "op-0123456789abcdefghijklmnopqrs"
pub const computer_key = "computer-0123456789abcdefghijklmnopqrstuvwxyz"
pub const other_key = "other-0123456789abcdefghijklmnopqrstuvwxyz"

const key_settings: [Str] = ["OPERATOR_KEYS=op:{op_key}", "COMPUTER_KEY={computer_key}"]

// Runs the scene on a new server, whose operator is `op`.
pub fn with_server(scene: fn()) { with_settings([], scene) }

// The same, with keys for `op` and for the shared computer.
pub fn with_keys(scene: fn()) { with_settings(key_settings, scene) }

pub fn with_settings(settings: [Str], autostart: Bool = true, scene: fn()) {
  scenarios.run(main.main, autostart, settings: operator_settings + settings, scene)
}

// Restarts the server with the operator `op2`, whose key is `other_key`. `op` has `op_key`.
pub fn add_second_operator() {
  kill()
  keys = "OPERATOR_KEYS=op:{op_key}, op2:{other_key}"
  start(["OPERATOR_NAME=op2", "OPERATOR_PASSWORD=op2 password", keys])
}

pub fn password_of(name: Str) -> Text { "{name} password" }

fn credentials(name: Str, password: Str) -> Text {
  json.object().put("name", name).put("password", password).finish()
}

pub fn try_joining(name: Str) -> Reply {
  anonymous().post("/join", credentials(name, password_of(name)))
}

pub fn try_logging_in(name: Str, password: Str, from: TestClient = anonymous()) -> Reply {
  from.post("/login", credentials(name, password))
}

pub fn sign_up(name: Str) -> TestClient { as_user(name).with_login(try_joining(name)) }

pub fn log_in(name: Str) -> TestClient {
  as_user(name).with_login(try_logging_in(name, password_of(name)))
}

pub fn bearer_of(key: Str, from: TestClient = anonymous()) -> TestClient {
  from.with_header("authorization", "Bearer {key}")
}

pub fn let_review_finish() { wait(2s) }

pub fn from_now(time: Duration) -> Text { "{Moment.from_ms(checkpoint().at) + time}" }
