// What operators' keys and the shared computer's key open, even during a flood of guesses.
import tasks
import server/scenarios { Reply, TestClient, anonymous, checkpoint, day, move_clock, start, wait }
import ./helpers/communities { community }
import ./helpers/routes { body_for, computer_routes, operator_routes, paths_of, public_routes }
import ./helpers/setup {
  add_second_operator, bearer_of, computer_key, let_review_finish, log_in, op_key, other_key,
  sign_up, try_logging_in, with_keys,
}

fn suspend_ann_by_key(from: TestClient = anonymous()) {
  expect bearer_of(op_key, from).put("/suspensions/ann", `{"reason":"guesses"}`).status() == 204
  expect bearer_of(computer_key, from).get("/members/ann").text_at("level") == "suspended"
}

test "an operator's key manages members, and the computer's key reads their levels" with scenarios {
  with_keys(() => {
    (fay, ann) = (sign_up("fay"), sign_up("ann"))
    (operator, computer) = (bearer_of(op_key), bearer_of(computer_key))
    expect operator.put("/founders/fay", "").status() == 204
    expect fay.put("/vouches/ann", "").status() == 200

    page = computer.get("/members")
    listed = List.filled_by(page.int_at("items.size"), at => {
      "{page.text_at("items.{at}.name")} {page.text_at("items.{at}.level")}"
    })

    expect listed == ["ann vouched", "fay founder", "op newcomer"]
    expect page.body == ann.get("/members").body
    expect computer.get("/members/ann/support").status() == 403
    expect operator.get("/members/ann/support").json_at("chains") == `[["fay","ann"]]`
    expect operator.put("/suspensions/op", `{"reason":"oops"}`).text_at("error") == "own_account"
    expect operator.delete("/founders/fay").status() == 204
    expect computer.get("/members/ann").text_at("level") == "newcomer"
  })
}

// This finds each route by itself, so it fails for a new one that takes a key and isn't listed.
test "a key opens just its own routes, and changes nothing on the others" with scenarios {
  (key, allowed) = each((op_key, operator_routes), (computer_key, computer_routes))
  with_keys(() => {
    people = community("fay", "ann bo", "fay>ann fay>bo op>fay")
    people.suspend("ann")
    people.open("ann")
    let_review_finish()

    var opened = Set<Text>()
    for (method, pattern) in scenarios.served_routes() {
      route = "{method} {pattern}"
      if public_routes.has(route) { continue }
      for path in paths_of(pattern, ["fay", "ann"]) {
        expect bearer_of(other_key).call(method, path, "").status() == 401
        let_review_finish()
        rows = scenarios.stored_rows()
        reply = bearer_of(key).call(method, path, body_for(route))
        if allowed.has(route) {
          expect if route == "POST /incidents" {
            reply.status() == 201
          } else {
            reply.status() is 200 | 204
          }

          opened.add(route)
        } else {
          expect reply.status() == 403 and reply.text_at("error") == "not_allowed"
        }

        if key == computer_key or not allowed.has(route) { expect scenarios.stored_rows() == rows }
      }
    }

    expect opened == Set.of(allowed) and bearer_of(key).get("/members").status() == 200
  })
}

test "a suspended operator's key is refused wherever their login is, until they're reinstated"
    with scenarios {
  with_keys(() => {
    people = community("fay", "ann", "fay>ann")
    people.suspend("ann")
    add_second_operator()
    (first, second) = (bearer_of(op_key), bearer_of(other_key))
    expect second.put("/suspensions/op", `{"reason":"stolen"}`).status() == 204

    // It's the same after a restart, for which a suspended operator is still an operator.
    for _ in 0..2 {
      for (method, path) in [("DELETE", "/suspensions/op"), ("GET", "/members/ann/support")] {
        reply = first.call(method, path, "")
        expect reply.status() == 403 and reply.text_at("error") == "suspended"
      }

      expect first.get("/members").status() == 200
      for (method, pattern) in scenarios.served_routes() {
        if not operator_routes.has("{method} {pattern}") { continue }
        for path in scenarios.fill_in_path(pattern, ["ann", "op", "op2"]) {
          (by_key, by_login) =
            (first.call(method, path, ""), people.named("op").call(method, path, ""))
          expect by_key.status() == by_login.status() and by_key.body == by_login.body
        }
      }

      start([])
    }

    expect second.delete("/suspensions/op").status() == 204
    expect first.delete("/suspensions/ann").status() == 204 and people.level("ann") == "vouched"
  })
}

test "when two operators' keys suspend each other at once, one of them keeps its powers"
    with scenarios {
  set_time_limit(5m)
  with_keys(() => {
    add_second_operator()
    requests = [(bearer_of(op_key), "/suspensions/op2"), (bearer_of(other_key), "/suspensions/op")]
    statuses = simulate(only: [], () => tasks.map(requests, ((operator, path)) => {
      operator.put(path, `{"reason":"stolen"}`).status()
    }))

    expect statuses.sorted() == [204, 403]
  })
}

test "a key lasts until a start without it, and is never shown or saved" with scenarios {
  with_keys(() => {
    since = checkpoint()
    start([])
    _ = sign_up("ann")
    change = `{"old_password":"op password","password":"a better one"}`
    expect log_in("op").put("/me/password", change).status() == 200
    move_clock(day * 3650)
    suspend_ann_by_key(anonymous().with_header("idempotency-key", "first"))
    for key in [op_key, computer_key, other_key] {
      for path in ["/me", "/members", "/members/zed"] {
        expect not bearer_of(key).get(path).contains(key)
      }
    }

    start(["OPERATOR_KEYS=op:{other_key}", "COMPUTER_KEY="])
    for key in [op_key, computer_key] { expect bearer_of(key).get("/members").status() == 401 }
    expect bearer_of(other_key).delete("/suspensions/ann").status() == 204

    // An operator may have two keys, while one replaces the other.
    start(["OPERATOR_KEYS=op:{op_key},op:{other_key}"])
    for key in [op_key, other_key] { expect bearer_of(key).get("/members").status() == 200 }
    for key in [op_key, computer_key, other_key] {
      expect since.places_reached(key).is_empty() and scenarios.count_writes_containing(key) == 0
    }
  })
}

test "the computer is no member, and has nothing to do with one who's named after it"
    with scenarios {
  with_keys(() => {
    expect bearer_of(op_key).put("/suspensions/computer", `{"reason":"x"}`).status() == 404
    people = community("", "computer", "")
    people.suspend("computer")
    expect bearer_of(computer_key).get("/members/computer").text_at("level") == "suspended"
    expect bearer_of(computer_key).get("/members/computer/support").status() == 403
  })
}

// Returns how many of the guesses were checked, and not turned away.
fn guess_for(time: Duration, guess: fn() -> Reply) -> Int {
  end = Clock.monotonic() + time
  var checked = 0
  while Clock.monotonic() < end {
    status = guess().status()
    expect status is 401 | 429
    if status == 401 { checked += 1 }
    wait(100ms)
  }

  checked
}

test "an operator suspends a guesser who goes on guessing from the same address" with scenarios {
  with_keys(() => {
    (session, _) = (log_in("op"), sign_up("ann"))
    began = Clock.monotonic()
    checked = tasks.map_index(6, at => match at {
      0..=3 => guess_for(25s, () => try_logging_in("op", "a guess"))
      4 => guess_for(25s, () => bearer_of("a-guess").get("/members"))
      else => {
        wait(20s)
        suspend_ann_by_key()
        expect session.get("/me").status() == 200  // A session from before isn't held up either.
        expect Clock.monotonic() - began < 21s
        0
      }
    })

    // Guessing stays slow. Of the 1,000 passwords that there's time for, under 25 are checked.
    expect checked[..4].sum() < 25
  })
}

type Target = op | ann | computer
type KeySize = Int where 1 <= it <= 40

type Guess =
  | password(Target)
  | short_or_long_key(KeySize)
  | start_of_right_key(is_operator: Bool, KeySize)
  | basic_password

fn Guess.send(self, from: TestClient) -> Reply {
  match self {
    :password(target) => try_logging_in(target.name, "a guess", from)
    :short_or_long_key(size) => bearer_of("k".repeat(size), from).delete("/suspensions/ann")
    :start_of_right_key(is_operator, size) => {
      key = if is_operator { op_key } else { computer_key }
      bearer_of("{key.first_bytes(size)}!", from).get("/members")
    }
    :basic_password => from.with_header("authorization", "Basic b3A6Z3Vlc3M=").get("/members")
  }
}

type Guesses = List<Guess> where 1 <= it.size <= 3

// The server library limits guesses by name, by address and by a credential's kind and size. Each
// flood is longer than those limits. Some only apply to a public address, which a proxy reports.
test "no flood of guesses gets a right key refused, or a wrong one accepted" (
  guesses: Guesses,
  is_public: Bool,
) with scenarios {
  set_time_limit(5m)
  with_keys(() => {
    _ = sign_up("ann")
    start(["STET_BEHIND_PROXY=http"])
    everyone =
      anonymous().with_header("x-forwarded-for", if is_public { "8.8.8.8" } else { "127.0.0.1" })
    _ = tasks.map(
      guesses,
      guess => for _ in 0..70 { expect guess.send(everyone).status() is 401 | 429 },
    )
    suspend_ann_by_key(everyone)
  })
}
