// Which keys the server starts with, and which stop it.
import shlex
import server/scenarios { checkpoint, kill, run_command, start, wait }
import ./helpers/setup {
  add_second_operator, bearer_of, computer_key, op_key, other_key, sign_up, with_keys,
  with_settings,
}

// Starts the server, and returns whether it stops at once with a message about this setting.
fn is_refused(setting: Str, value: Str) -> Bool {
  server = scenarios.start_command("{setting}={shlex.join([value])}")
  wait(1s)
  server.exit_code() == 2 and server.stderr().contains(setting)
}

// Expects the key to stop the start or else to sign in, and returns whether it signed in.
fn is_key_accepted(is_operators: Bool, key: Str, padding: Str = "") -> Bool {
  var is_accepted = false
  with_settings(["PORT=8090"], autostart: false, () => {
    padded = "{padding}{key}{padding}"
    is_accepted = if is_operators {
      not is_refused("OPERATOR_KEYS", "{padding}op{padding}:{padded}")
    } else {
      not is_refused("COMPUTER_KEY", padded)
    }

    if is_accepted { expect bearer_of(key).get("/members").status() == 200 }
  })

  is_accepted
}

test "the server doesn't start with a bad key, and names the setting but not the key"
    with scenarios {
  too_short = op_key.first_bytes(31)
  cases: List<(Text, Text)> = [
    ("OPERATOR_KEYS=ann:{other_key}", "isn't an operator's"),
    ("OPERATOR_KEYS=ann:{other_key} OPERATOR_NAME=ann", "isn't an operator's"),
    ("OPERATOR_KEYS=op:{op_key},zed:{other_key}", "pair 2 isn't an operator's"),
    ("OPERATOR_KEYS=OP:{op_key}", "isn't an operator's"),
    ("OPERATOR_KEYS={op_key}:{other_key}", "isn't an operator's"),
    ("OPERATOR_KEYS={op_key}", "name:key pairs"),
    ("OPERATOR_KEYS={op_key}:op", "fewer than 32"),
    ("OPERATOR_KEYS=op:{too_short}", "fewer than 32"),
    ("COMPUTER_KEY={too_short}", "fewer than 32"),
    ("COMPUTER_KEY={"é".repeat(31)}", "fewer than 32"),
    ("OPERATOR_KEYS=op:{op_key},op:{op_key}", "repeats a key"),
    ("OPERATOR_KEYS=op:{op_key},op2:{op_key} OPERATOR_NAME=op2", "repeats a key"),
    ("COMPUTER_KEY={op_key}", "repeats a key from OPERATOR_KEYS"),
  ]

  with_keys(() => {
    _ = sign_up("ann")
    kill()
    since = checkpoint()
    for (variables, reason) in cases {
      (setting, _) = variables.cut('=')
      ended = run_command(variables)
      expect ended.exit_code == 2 and ended.stdout == ""
      expect ended.stderr.lines().any(line => line.contains(setting) and line.contains(reason))
    }

    expect not since.was_logged("0123456789abcdef") and not since.was_logged("éé")
  })
}

test "pairs of keys need a comma between them, and may have a line break too" with scenarios {
  with_keys(() => {
    add_second_operator()
    kill()
    since = checkpoint()
    refused = ["\n", " ", ";"].map(gap => ("OPERATOR_KEYS", "op:{op_key}{gap}op2:{other_key}"))
    for (setting, value) in refused + [("COMPUTER_KEY", "{op_key} {computer_key}")] {
      expect is_refused(setting, value)
    }

    expect not since.was_logged("0123456789abcdef")
    start(["OPERATOR_KEYS=op:{op_key},\nop2:{other_key}"])
    for key in [op_key, other_key] { expect bearer_of(key).get("/actions").status() == 200 }
  })
}

test "if the server starts, its key signs in, whatever is in it" (is_operators: Bool, inside: Char)
    with scenarios {
  if inside == '\0' { return }  // No variable can hold this.
  is_accepted = is_key_accepted(is_operators, "{op_key}{inside}{other_key}")
  is_control = Int(inside) < 0x20 or 0x7f <= Int(inside) <= 0x9f
  if inside.is_space() or is_control or inside == ':' { expect not is_accepted }
  if inside is '!'..='~' and inside is not ':' | ',' { expect is_accepted }
}

test "a key with white space, a control character or a colon in it stops the start" with scenarios {
  inside = each("\t", "\r", "\u{1}", "\u{7f}", "\u{9b}", "\u{a0}", "\u{2028}", ":")
  expect not is_key_accepted(each(true, false), "{op_key}{inside}{other_key}")
}

test "white space around a name or a key is ignored" with scenarios {
  padding = each(" ", "\t\r\n", "\u{b}", "\u{a0}")
  expect is_key_accepted(each(true, false), "é{op_key};", padding)
}

test "if the server starts, its key signs in, however long it is" with scenarios {
  size = each(31_000, 32_768)
  expect is_key_accepted(each(true, false), "k".repeat(size)) == (size == 31_000)
}
