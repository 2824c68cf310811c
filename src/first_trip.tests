// Helpers for scenes that begin once Ann's first party is home, with the treasures of rooms 103,
// 115 and 126.
import json
import time
import server/rules
import server/saved_state
import server/scenarios { Reply, TestClient, anonymous, as_user, checkpoint, wait }
import ./chart { Sketch }
import ./heroes { Bag, Hero }
import ./main
import ./state { database }

fn sign_in(path: Str, name: Str) -> TestClient {
  as_user(name).with_login(anonymous().post(path, "name={name}&password={name}+password", :form))
}

pub fn join(name: Str) -> TestClient { sign_in("/join", name) }
pub fn log_in(name: Str) -> TestClient { sign_in("/login", name) }

// Makes every map read as one that an earlier release saved.
fn forget_hiding_places() {
  with saved_state.Store = database.open() {
    database.change(rules.no_caller(), (state, _) => {
      for (player, saved) in state.charts.all().to_list() {
        var chart = copy saved
        for room, sketch in saved.rooms {
          chart.record(room, Sketch { ..sketch, is_hiding_place: false })
        }

        state.charts.put(player, chart)
      }
    })

    database.close()
  }
}

fn main_or_upgrade() -> u8 {
  if Env.get("OLDER_MAPS") is not none {
    forget_hiding_places() catch e { panic("{e}") }
  }

  main.main()
}

// The scene is given Ann and the warden. A turn takes a second.
pub fn after_first_trip(scene: fn(TestClient, TestClient)) {
  settings: [Str; 4] = ["SEED=7", "TURN=1s", "WARDEN_NAME=wanda", "WARDEN_PASSWORD=wanda password"]
  scenarios.run(main_or_upgrade, settings: settings, () => {
    (ann, warden) = (join("ann"), log_in("wanda"))
    expect loot_ids(ann, make_trip(ann, 20, "")) == [103, 115, 126]
    expect treasures_left(ann) == 17
    scene(ann, warden)
  })
}

// `orders` is what goes inside the list's brackets.
pub fn set_out(player: TestClient, torches: Int, orders: Str) -> Reply {
  four: List<Hero> = [:brakka, :osric, :isolde, :gorm]
  var bags = List<Bag>(), unpacked = torches
  for adventurer in four {
    packed = min(unpacked, adventurer.bag)
    bags.push(Bag { adventurer, torches: packed })
    unpacked -= packed
  }

  expect unpacked == 0
  player.post("/expeditions", "\{\"bags\":{json.encode(bags)},\"orders\":[{orders}]}")
}

// Returns the expedition's path, once the party is home.
pub fn make_trip(player: TestClient, torches: Int, orders: Str) -> Text {
  trip = "/expeditions/{set_out(player, torches, orders).text_at("id")}"
  wait(1s * (torches + 1))
  expect player.get(trip).text_at("status") == "home"
  trip
}

// Returns one field of each item in one of a reply's lists.
fn ints_in(reply: Reply, list: Str, field: Str) -> List<Int> {
  List.filled_by(reply.int_at("{list}.size"), at => reply.int_at("{list}.{at}.{field}"))
}

pub fn loot_ids(player: TestClient, trip: Str) -> List<Int> {
  ints_in(player.get(trip), "loot", "id")
}

pub fn treasures_left(player: TestClient) -> Int {
  player.get("/floors").int_at("floors.0.treasures_left")
}

pub fn hiding_places(player: TestClient) -> List<Int> { rooms_with(player, "hiding_place") }

// Returns the rooms for which this field is true on the player's map.
pub fn rooms_with(player: TestClient, field: Str) -> List<Int> {
  map = player.get("/map")
  var found = List<Int>()
  for at, room in ints_in(map, "rooms", "room") {
    flag = map.json_at("rooms.{at}.{field}")
    expect flag is "true" | "false"
    if flag == "true" { found.push(room) }
  }

  found
}

pub fn rooms_walked(player: TestClient, trip: Str) -> List<Int> {
  ints_in(player.get("{trip}/journal"), "entries", "room")
}

// Returns each entry's room and torches, as in "122 (19), 0 (18)".
pub fn journal_of(player: TestClient, trip: Str) -> Text {
  journal = player.get("{trip}/journal")
  (rooms, torches) = (ints_in(journal, "entries", "room"), ints_in(journal, "entries", "torches"))
  List.filled_by(rooms.size, at => "{rooms[at]} ({torches[at]})").join(", ")
}

pub fn schedule_floor(warden: TestClient, floor: Int, from: Moment, every_seconds: Int) -> Reply {
  body = json.object().put("from", "{from}").put("every_seconds", every_seconds).finish()
  warden.put("/floors/{floor}/restock", body)
}

pub fn time_at(reply: Reply, path: Str) -> Moment {
  time.parse(reply.text_at(path)) else panic("it's a time")
}

// The time on the server's clock.
pub fn time_now() -> Moment { Moment.from_ms(checkpoint().at) }

// Schedules floor 1 for every second, lets this many restocks go by, and ends the schedule.
pub fn let_restocks_pass(warden: TestClient, count: Int = 1) {
  expect schedule_floor(warden, 1, time_now() + 500ms, 1).status() == 200
  wait(1s * count)
  expect warden.delete("/floors/1/restock").status() == 200
}
