// These tests restart the real server with other settings for its warden.
import json
import server/members
import server/saved_state
import server/scenarios { Reply, TestClient, anonymous, as_user, checkpoint, start, wait }
import ./main
import ./state { database, warden_role }

with scenarios

const first_password = "a long password"
const second_password = "another long password"

// An empty setting isn't set.
fn restart(name: Str, password: Str) { start(["WARDEN_NAME={name}", "WARDEN_PASSWORD={password}"]) }

fn post_login(path: Str, name: Str, password: Str) -> Reply {
  anonymous().post(path, json.object().put("name", name).put("password", password).finish())
}

fn log_in(name: Str, password: Str) -> TestClient {
  as_user(name).with_login(post_login("/login", name, password))
}

fn join(name: Str, password: Str) -> TestClient {
  as_user(name).with_login(post_login("/join", name, password))
}

fn open(caller: TestClient, floor: Int) -> Int { caller.put("/floors/{floor}", "").status() }

// The scene is given Wanda, who is the warden, and Ann, who isn't.
fn with_wanda_and_ann(scene: fn(TestClient, TestClient)) {
  scenarios.run(
    main.main,
    settings: ["SEED=7", "WARDEN_NAME=wanda", "WARDEN_PASSWORD={first_password}"],
    () => scene(log_in("wanda", first_password), join("ann", "ann's password")),
  )
}

test "the warden's token outlasts a start with the same settings, or with neither" {
  with_wanda_and_ann((wanda, _) => {
    restart("wanda", first_password)
    expect open(wanda, 2) == 200
    restart("", "")
    expect open(wanda, 2) == 200
  })
}

test "a new password ends the warden's old one, and all her tokens" {
  with_wanda_and_ann((wanda, ann) => {
    restart("wanda", second_password)
    expect open(wanda, 2) == 401
    expect post_login("/login", "wanda", first_password).status() == 401
    expect open(log_in("wanda", second_password), 2) == 200
    expect ann.get("/floors").status() == 200
  })
}

const scouts = `{"bags":[{"adventurer":"tam","torches":4},{"adventurer":"gorm"},{"adventurer":"pike"},{"adventurer":"wren"}],"orders":[]}`

test "a warden who's replaced plays on, and can be named again" {
  with_wanda_and_ann((wanda, _) => {
    trip = "/expeditions/{wanda.post("/expeditions", scouts).text_at("id")}"
    wait(11m)
    restart("walt", second_password)
    walt = log_in("walt", second_password)
    expect open(wanda, 2) == 403 and open(walt, 2) == 200
    expect wanda.get(trip).text_at("status") == "exploring"
    wait(1h)
    expect wanda.get("{trip}/journal").text_at("status") == "home"
    expect walt.get("{trip}/journal").status() == 404
    map = wanda.get("/map")
    expect map.int_at("rooms.size") > 1

    restart("wanda", first_password)
    expect open(wanda, 3) == 401
    returned = log_in("wanda", first_password)
    expect open(returned, 3) == 200
    expect returned.get(trip).status() == 200 and returned.get("/map").body == map.body
    expect open(walt, 4) == 403
  })
}

// The start has to fail, blame just this setting, and keep the password to itself.
fn expect_refusal(name: Str, password: Str, at_fault: Str) {
  scenarios.send_sigterm()
  since = checkpoint()
  restart(name, password)
  expect since.exit_codes() == [2]
  for setting in ["WARDEN_NAME", "WARDEN_PASSWORD"] {
    expect since.was_logged(setting) == (setting == at_fault)
  }

  if password.size > 1 { expect since.places_reached(password) == [] }
}

test "a start that names a player, or has a bad password or none, changes no account" {
  with_wanda_and_ann((wanda, _) => {
    expect_refusal("ann", second_password, at_fault: "WARDEN_NAME")
    expect_refusal("walt", "x", at_fault: "WARDEN_PASSWORD")
    expect_refusal("walt", "", at_fault: "WARDEN_PASSWORD")

    restart("", "")
    expect open(wanda, 2) == 200
    expect open(log_in("ann", "ann's password"), 2) == 403
    expect post_login("/join", "walt", second_password).status() == 201
  })
}

// Earlier releases added each warden with this call, and saved nothing else about them.
fn add_warden_as_before() {
  with saved_state.Store = database.open() {
    members.add_admin_from_env("OLD_NAME", "OLD_PASSWORD", database, role: warden_role)
    database.close()
  }
}

fn main_on_older_data() -> u8 {
  add_warden_as_before() catch e { panic("{e}") }
  main.main()
}

// Adds a warden as an earlier release would have, and logs them in.
fn older_warden(name: Str, password: Str) -> TestClient {
  start(["OLD_NAME={name}", "OLD_PASSWORD={password}"])
  log_in(name, password)
}

test "of two wardens in older data, only the one who's named stays, with their tokens" {
  scenarios.run(main_on_older_data, settings: ["SEED=7"], () => {
    (wanda, walt) = (older_warden("wanda", first_password), older_warden("walt", second_password))
    expect open(wanda, 2) == 200
    restart("walt", second_password)
    expect open(walt, 2) == 200 and open(wanda, 2) == 403
  })
}

test "a password that leaked under an earlier release ends at the first start" {
  scenarios.run(main_on_older_data, settings: ["SEED=7"], () => {
    thief = older_warden("wanda", first_password)
    restart("wanda", second_password)
    expect thief.get("/map").status() == 401 and open(thief, 2) == 401
    expect post_login("/login", "wanda", first_password).status() == 401
    expect open(log_in("wanda", second_password), 2) == 200
  })
}
