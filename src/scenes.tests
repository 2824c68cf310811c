// Helpers for scenes, which run the real server on a simulated network, disk and clock. Those that
// are about one expedition take its id.
import json
import time
import server/scenarios { Reply, TestClient, anonymous, as_user, checkpoint, wait }
import ./heroes { Bag, Hero }
import ./main

pub const usual_settings: List<Str> = [
  "SEED=7",
  "WARDEN_NAME=wanda",
  "WARDEN_PASSWORD=wanda password",
]

// A turn takes ten minutes.
pub fn with_server(scene: fn()) { scenarios.run(main.main, settings: usual_settings, scene) }

// The time on the server's clock.
pub fn time_now() -> Moment { Moment.from_ms(checkpoint().at) }

// ## Accounts

pub fn join(name: Str) -> TestClient { sign_in("/join", name) }
pub fn log_in(name: Str) -> TestClient { sign_in("/login", name) }

fn sign_in(path: Str, name: Str) -> TestClient {
  as_user(name).with_login(anonymous().post(path, "name={name}&password={name}+password", :form))
}

// ## Sending a party

// Here and below, `orders` is what goes inside the list's brackets.
pub fn send_party(player: TestClient, bags: Str, orders: Str = "") -> Reply {
  player.post("/expeditions", "\{\"bags\":{bags},\"orders\":[{orders}]}")
}

// Sends Brakka, Osric, Isolde and Gorm, with this many torches between them and nothing else.
pub fn set_out(player: TestClient, torches: Int, orders: Str = "") -> Reply {
  four: List<Hero> = [:brakka, :osric, :isolde, :gorm]
  var bags = List<Bag>(), unpacked = torches
  for adventurer in four {
    packed = min(unpacked, adventurer.bag)
    bags.push(Bag { adventurer, torches: packed })
    unpacked -= packed
  }

  expect unpacked == 0
  send_party(player, json.encode(bags), orders)
}

// Sets out, and returns the expedition's id once the party is home. It needs `TURN=1s`.
pub fn make_trip(player: TestClient, torches: Int, orders: Str = "") -> ignorable Text {
  id = set_out(player, torches, orders).text_at("id")
  wait(1s * (torches + 1))
  expect get_expedition(player, id).text_at("status") == "home"
  id
}

// These have 46 torches, 6 rations and 4 lockpicks.
pub const day_bags = `[{"adventurer":"brakka","torches":12,"rations":2},{"adventurer":"osric","torches":10,"rations":2},{"adventurer":"wren","torches":10,"lockpicks":4},{"adventurer":"maud","torches":14,"rations":2}]`

const careful_orders = `{"do":"flee","health_below":35},{"do":"rest","health_below":60},{"do":"go_home","health_below":50},{"do":"pick_lock"}`

pub fn send_for_the_day(player: TestClient, orders: Str = careful_orders) -> Reply {
  send_party(player, day_bags, orders)
}

// With `SEED=7` and floors 2 and 3 open, this party is beaten on its twelfth turn, in room 361.
pub fn send_to_be_beaten(player: TestClient) -> Reply {
  porters = `[{"adventurer":"tam","torches":24},{"adventurer":"maud","torches":16},{"adventurer":"wren","torches":14},{"adventurer":"pike","torches":14}]`
  send_party(player, porters, `{"do":"descend"}`)
}

// ## An expedition

pub fn get_expedition(player: TestClient, id: Str) -> Reply { player.get("/expeditions/{id}") }
pub fn get_journal(player: TestClient, id: Str) -> Reply { player.get("/expeditions/{id}/journal") }

pub fn divide_loot(player: TestClient, id: Str, shares: [(Int, Str)] = []) -> Reply {
  items =
    shares.map(((treasure, to)) => json.object().put("treasure", treasure).put("to", to).finish())
  player.post("/expeditions/{id}/division", "\{\"shares\":[{items.join(",")}]}")
}

pub fn loot_ids(player: TestClient, id: Str) -> List<Int> {
  ints_in(get_expedition(player, id), "loot", "id")
}

pub fn rooms_walked(player: TestClient, id: Str) -> List<Int> {
  ints_in(get_journal(player, id), "entries", "room")
}

// Returns each journal entry's room and torches, as in "122 (19), 0 (18)".
pub fn trail(player: TestClient, id: Str) -> Text {
  journal = get_journal(player, id)
  (rooms, torches) = (ints_in(journal, "entries", "room"), ints_in(journal, "entries", "torches"))
  List.filled_by(rooms.size, at => "{rooms[at]} ({torches[at]})").join(", ")
}

// ## A player's map

pub fn mapped_rooms(player: TestClient) -> List<Int> {
  ints_in(player.get("/map"), "rooms", "room")
}

pub fn hiding_places(player: TestClient) -> List<Int> { rooms_with(player, "hiding_place") }

// Returns the rooms for which this field is true on the player's map.
pub fn rooms_with(player: TestClient, field: Str) -> List<Int> {
  map = player.get("/map")
  var found = List<Int>()
  for at, room in ints_in(map, "rooms", "room") {
    flag = map.json_at("rooms.{at}.{field}")
    expect flag is "true" | "false"
    if flag == "true" { found.push(room) }
  }

  found
}

// ## Floors

pub fn treasures_left(player: TestClient) -> Int {
  player.get("/floors").int_at("floors.0.treasures_left")
}

pub fn schedule_floor(warden: TestClient, floor: Int, from: Moment, every_seconds: Int) -> Reply {
  body = json.object().put("from", "{from}").put("every_seconds", every_seconds).finish()
  warden.put("/floors/{floor}/restock", body)
}

// Schedules floor 1 for every second, lets this many restocks go by, and ends the schedule.
pub fn let_restocks_pass(warden: TestClient, count: Int = 1) {
  expect schedule_floor(warden, 1, time_now() + 500ms, 1).status() == 200
  wait(1s * count)
  expect warden.delete("/floors/1/restock").status() == 200
}

// ## Reading a reply

// Returns one field of each item in one of a reply's lists.
pub fn ints_in(reply: Reply, list: Str, field: Str) -> List<Int> {
  List.filled_by(reply.int_at("{list}.size"), at => reply.int_at("{list}.{at}.{field}"))
}

pub fn time_at(reply: Reply, path: Str) -> Moment {
  time.parse(reply.text_at(path)) else panic("it's a time")
}
