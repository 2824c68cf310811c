// These scenes are about the server as a whole: how it starts, and who may see and send what.
import server/access_test { Customer }
import server/request_search
import server/scenarios { anonymous, checkpoint, kill, start, wait }
import server/two_worlds
import ./first_trip { after_first_trip }
import ./scenes {
  divide_loot, get_expedition, join, log_in, send_for_the_day, send_party, set_out, with_server,
}

with scenarios

// ## Starting

test "the first floor is opened once, when the server first starts" {
  with_server(() => {
    ann = join("ann")
    floors = ann.get("/floors")
    expect floors.int_at("floors.size") == 1

    kill()
    wait(1h)
    start([])
    expect ann.get("/floors").body == floors.body
    expect anonymous().get("/floors").status() == 401
  })
}

// The start has to fail, and name the setting.
fn expect_refusal(setting: Str, value: Str) {
  if scenarios.program_is_running() { scenarios.send_sigterm() }
  since = checkpoint()
  start(["{setting}={value}"])
  expect since.exit_codes() == [2] and since.was_logged(setting)
}

test "a start with another seed is refused, and one with none keeps the dungeon" {
  after_first_trip((ann, _) => {
    map = ann.get("/map").body
    expect_refusal("SEED", "8")
    start(["SEED="])  // An empty setting isn't set.
    expect ann.get("/map").body == map
  })
}

test "a turn takes from 1ms to 24h" {
  with_server(() => {
    for length in ["0ms", "25h"] { expect_refusal("TURN", length) }
    for length in ["1ms", "24h"] {
      start(["TURN={length}"])
      expect anonymous().get("/healthz").status() == 200
    }
  })
}

// ## Every route

// The dungeon is shared, so Ann's party keeps to its first rooms, where it leaves no mark.
test "no reply tells others where Ann's party is, or what it has mapped and written" {
  set_time_limit(5m)
  time_away = each(11m, 1h)  // It's still out, or it's home.
  two_worlds.run(with_server, worlds => {
    (ann, bo, cy) = (join("ann"), join("bo"), join("cy"))
    _ = set_out(bo, torches: 2)
    wait(21m)
    outsiders = [bo, cy, log_in("wanda"), anonymous()]
    id = worlds
      .secretly(owner: ann, outsiders: outsiders, () => set_out(ann, torches: 4))
      .text_at("id")
    wait(time_away)
    for outsider in outsiders { _ = divide_loot(outsider, id) }
    _ = set_out(cy, torches: 2)
    worlds.also_get(["/map/1", "/expeditions?limit=1"])
  })
}

// No torches are really left, since a pack rightly names its player to whoever finds it, and the
// access test would take that for a leak.
const every_order = """
  \{"do":"go_home","loot_at_least":1}, \{"do":"flee","outmatched":true}, \{"do":"fight"},
  \{"do":"sneak"}, \{"do":"rest","health_below":60}, \{"do":"salvage"}, \{"do":"pick_lock"},
  \{"do":"hunt","room":126}, \{"do":"leave_torches","room":1066,"torches":1},
  \{"do":"explore"}, \{"do":"force_lock"}, \{"do":"descend","above_floor":2}
  """

// The next two tests find each route by themselves. If they can't make a request work, send that
// route one here.
fn set_up_player(name: Str) -> Customer {
  (player, spare) = (join(name), log_in(name))

  // Between them, the two parties have all eight adventurers.
  others = `[{"adventurer":"isolde","torches":1},{"adventurer":"gorm","torches":1},{"adventurer":"pike"},{"adventurer":"tam"}]`
  _ = send_party(player, others)
  wait(21m)

  id = send_for_the_day(player, every_order).text_at("id")
  wait(8h)
  _ = divide_loot(player, id, [(get_expedition(player, id).int_at("loot.0.id"), "wren")])
  Customer {
    people: [player],
    staff: [log_in("wanda")],
    staff_only: ["/floors/:floor", "/floors/:floor/restock"],
    leavers: [(spare, spare.new_request("POST", "/logout", ""))],
  }
}

test "each route keeps players apart" {
  set_time_limit(5m)

  // Everyone shares the dungeon, so its count of treasures depends on every player.
  access_test.run(with_server, set_up_player, [:shared_reply("GET /floors")])
}

test "no sequence of requests breaks a rule" (seed: request_search.Seed) {
  set_time_limit(5m)
  request_search.run(with_server, seed, set_up_player)
}
