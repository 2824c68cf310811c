// These tests restart the real server with other settings for its warden.
import json
import server/members
import server/saved_state
import server/scenarios { Reply, TestClient, anonymous, as_user, checkpoint, start, wait }
import ./main
import ./scenes { get_expedition, get_journal, set_out }
import ./state { database, warden_role }

with scenarios

const first_password = "a long password"
const second_password = "another long password"

// An empty setting isn't set.
fn restart(name: Str, password: Str) { start(["WARDEN_NAME={name}", "WARDEN_PASSWORD={password}"]) }

fn post_login(path: Str, name: Str, password: Str) -> Reply {
  anonymous().post(path, json.object().put("name", name).put("password", password).finish())
}

fn log_in(name: Str, password: Str) -> TestClient {
  as_user(name).with_login(post_login("/login", name, password))
}

fn join(name: Str, password: Str) -> TestClient {
  as_user(name).with_login(post_login("/join", name, password))
}

fn open(caller: TestClient, floor: Int) -> Int { caller.put("/floors/{floor}", "").status() }

// The scene is given Wanda, who is the warden, and Ann, who isn't.
fn with_wanda_and_ann(scene: fn(TestClient, TestClient)) {
  scenarios.run(
    main.main,
    settings: ["SEED=7", "WARDEN_NAME=wanda", "WARDEN_PASSWORD={first_password}"],
    () => scene(log_in("wanda", first_password), join("ann", "ann's password")),
  )
}

test "the warden's token outlasts a start with the same settings, or with neither" {
  with_wanda_and_ann((wanda, _) => {
    restart("wanda", first_password)
    expect open(wanda, 2) == 200
    restart("", "")
    expect open(wanda, 2) == 200
  })
}

test "a new password ends the warden's old one, and all her tokens" {
  with_wanda_and_ann((wanda, ann) => {
    restart("wanda", second_password)
    expect open(wanda, 2) == 401
    expect post_login("/login", "wanda", first_password).status() == 401
    expect open(log_in("wanda", second_password), 2) == 200
    expect ann.get("/floors").status() == 200
  })
}

test "a warden who's replaced plays on, and can be named again" {
  with_wanda_and_ann((wanda, _) => {
    id = set_out(wanda, 4).text_at("id")
    wait(11m)
    restart("walt", second_password)
    walt = log_in("walt", second_password)
    expect open(wanda, 2) == 403 and open(walt, 2) == 200
    expect get_expedition(wanda, id).text_at("status") == "exploring"
    wait(1h)
    expect get_journal(wanda, id).text_at("status") == "home"
    expect get_journal(walt, id).status() == 404
    map = wanda.get("/map")
    expect map.int_at("rooms.size") > 1

    restart("wanda", first_password)
    expect open(wanda, 3) == 401
    returned = log_in("wanda", first_password)
    expect open(returned, 3) == 200
    expect get_expedition(returned, id).status() == 200 and returned.get("/map").body == map.body
    expect open(walt, 4) == 403
  })
}

// The start has to fail, blame just this setting, and keep the password to itself.
fn expect_refusal(name: Str, password: Str, at_fault: Str) {
  if scenarios.program_is_running() { scenarios.send_sigterm() }
  since = checkpoint()
  restart(name, password)
  expect since.exit_codes() == [2]
  for setting in ["WARDEN_NAME", "WARDEN_PASSWORD"] {
    expect since.was_logged(setting) == (setting == at_fault)
  }

  if password.size > 1 { expect since.places_reached(password) == [] }
}

test "a start that names a player, or has a bad password or none, changes no account" {
  with_wanda_and_ann((wanda, _) => {
    expect_refusal("ann", second_password, at_fault: "WARDEN_NAME")
    expect_refusal("walt", "x", at_fault: "WARDEN_PASSWORD")
    expect_refusal("walt", "", at_fault: "WARDEN_PASSWORD")

    restart("", "")
    expect open(wanda, 2) == 200
    expect open(log_in("ann", "ann's password"), 2) == 403
    expect post_login("/join", "walt", second_password).status() == 200
  })
}

// Earlier releases added each warden with this call, and saved nothing else about them.
fn add_warden_as_before() {
  with saved_state.Store = database.open() {
    members.add_admin_from_env("OLD_NAME", "OLD_PASSWORD", database, role: warden_role)
    database.close()
  }
}

fn main_on_older_data() -> u8 {
  add_warden_as_before() catch _ { return 1 }  // A simulated fault can stop it.
  main.main()
}

// Adds a warden as an earlier release would have, and logs them in.
fn older_warden(name: Str, password: Str) -> TestClient {
  start(["OLD_NAME={name}", "OLD_PASSWORD={password}"])
  log_in(name, password)
}

test "of two wardens in older data, only the one who's named stays, with their tokens" {
  scenarios.run(main_on_older_data, settings: ["SEED=7"], () => {
    (wanda, walt) = (older_warden("wanda", first_password), older_warden("walt", second_password))
    expect open(wanda, 2) == 200
    restart("walt", second_password)
    expect open(walt, 2) == 200 and open(wanda, 2) == 403
  })
}

test "a password that leaked under an earlier release ends at the first start" {
  scenarios.run(main_on_older_data, settings: ["SEED=7"], () => {
    thief = older_warden("wanda", first_password)
    restart("wanda", second_password)
    expect thief.get("/map").status() == 401 and open(thief, 2) == 401
    expect post_login("/login", "wanda", first_password).status() == 401
    expect open(log_in("wanda", second_password), 2) == 200
  })
}

test "a start is refused if either setting wouldn't be accepted at /join" {
  with_wanda_and_ann((wanda, _) => {
    for name in ["", " wanda", "wanda ", "wan\u{200b}da", "walt/2", "w".repeat(65)[..]] {
      expect post_login("/join", name, second_password).status() == 400
      expect_refusal(name, second_password, at_fault: "WARDEN_NAME")
      restart("", "")
    }

    for (name, password) in [
      ("wanda", ""),
      ("wanda", "7 chars"),
      ("wanda", "password1"),
      ("wanda", "long".repeat(1_025)[..]),
      ("Émile Zola", "éMILE zOLA"),
    ] {
      expect post_login("/join", name, password).status() == 400
      expect_refusal(name, password, at_fault: "WARDEN_PASSWORD")
      restart("", "")
    }

    expect open(wanda, 2) == 200
  })
}

// ## Any history of starts, against the owner's rules

// A login ignores case, and the library treats a name that's an address differently.
table Name | typed: Str         | account: Str {
  wanda    | "wanda"            | "wanda"
  shouted  | "WANDA"            | "wanda"
  walt     | "Walt@example.com" | "walt@example.com"
  ann      | "ann"              | "ann"
}

table Phrase | typed: Str {
  first      | first_password
  second     | second_password
}

type Event = start_naming(Name, Phrase) | start_with_neither | player_joins(Name, Phrase)

type Standing = player | warden | former_warden

// What an account should be like.
data Expected {
  standing: Standing,
  password: Phrase,
  tokens: List<TestClient> = [],
  ended_tokens: List<TestClient> = [],
}

type Accounts = Map<Text, Expected>

fn expect_start(edit accounts: Accounts, name: Name, password: Phrase) {
  if accounts.get(name.account)?.standing == :player {
    expect_refusal(name.typed, password.typed, at_fault: "WARDEN_NAME")
    return restart("", "")
  }

  restart(name.typed, password.typed)
  edit named = accounts.get_or_insert(name.account, Expected { standing: :warden, password })
  if named.standing is :former_warden or named.password != password {
    named.ended_tokens += replace(edit named.tokens, [])
  }

  named.password = password
  named.standing = :warden
  for other, edit expected in accounts {
    if other != name.account and expected.standing is :warden { expected.standing = :former_warden }
  }
}

// Tries every password at every account, and every token that there has ever been.
fn expect_access(edit accounts: Accounts) {
  for name, edit expected in accounts {
    for password in Phrase.all {
      reply = post_login("/login", name, password.typed)
      expect reply.status() == if password == expected.password { 200 } else { 401 }
      if reply.status() == 200 { expected.tokens.push(as_user(name).with_login(reply)) }
    }

    for token in expected.tokens {
      expect open(token, 2) == if expected.standing is :warden { 200 } else { 403 }
    }

    for token in expected.ended_tokens { expect open(token, 2) == 401 }
  }
}

test "after any starts, only the last name and password open a floor, and no player's account is taken" (
  older_wardens: [(Name, Phrase)?; 2],
  events: [Event; 5],
) {
  set_time_limit(5m)
  scenarios.run(main_on_older_data, settings: ["SEED=7"], () => {
    var accounts = Accounts()
    for older in older_wardens {
      (name, password) = older else continue
      if accounts.has(name.account) { continue }
      tokens: List<TestClient> = [older_warden(name.typed, password.typed)]
      accounts[name.account] = Expected { standing: :warden, password, tokens }
    }

    for event in events {
      match event {
        :start_naming(name, password) => expect_start(edit accounts, name, password)
        :start_with_neither => restart("", "")
        :player_joins(name, password) => {
          status = post_login("/join", name.typed, password.typed).status()
          expect status == if accounts.has(name.account) { 409 } else { 200 }
          _ = accounts.get_or_insert(name.account, Expected { standing: :player, password })
        }
      }

      expect_access(edit accounts)
    }
  })
}

// ## Failures

test "whatever fails as it starts, the named warden is the only one, and the right tokens end" {
  set_time_limit(5m)
  scenarios.run(main_on_older_data, settings: ["SEED=7"], () => {
    (wanda, walt) = (older_warden("wanda", first_password), older_warden("walt", first_password))
    password = each(first_password, second_password)
    simulate(() => restart("walt", password))
    restart("walt", password)
    expect open(wanda, 2) == 403
    expect open(walt, 2) == if password == first_password { 200 } else { 401 }
    expect open(log_in("walt", password), 2) == 200

    restart("wanda", first_password)
    expect open(wanda, 2) == 401 and open(log_in("wanda", first_password), 2) == 200
  })
}

test "trying an older warden's password ends none of her twenty sessions" {
  scenarios.run(main_on_older_data, settings: ["SEED=7"], () => {
    first = older_warden("wanda", first_password)
    others = List.filled_by(19, _ => log_in("wanda", first_password))
    restart("wanda", first_password)
    expect open(first, 2) == 200 and others.all(token => open(token, 2) == 200)
  })
}
