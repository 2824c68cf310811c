// Plays a busy day on the built server, with real sockets and files. Every floor is open, each
// party has the largest bags and the most orders, and the server is killed while they're out. On a
// second such day, every floor is restocked each second, and the parties hunt. On a third, they
// leave torches.
import exec
import json { Json }
import settings
import tasks
import web

data Login is Json { name: Text, password: Text }
data Session is Json { token: Text }
data Floor is Json { treasures_left: Int }
data Floors is Json { floors: List<Floor> }
data Restock is Json { from: Moment, every_seconds: Int }
data Treasure is Json { id: Int }
data Expedition is Json { id: Text, status: Text, loot: List<Treasure> }
data Entry is Json { at: Moment, room: Int, text: Text }
data Journal is Json { entries: List<Entry> }
data Adventurer is Json { treasures: List<Treasure> }
data Company is Json { adventurers: List<Adventurer> }

const player_count = 12
const password = "a long password"
const turn_length = 50ms

const bags = `[{"adventurer":"tam","torches":22,"rations":2},{"adventurer":"gorm","torches":18},{"adventurer":"maud","torches":14,"rations":2},{"adventurer":"brakka","torches":14}]`

fn check(holds: Bool, problem: Literal) {
  if not holds { panic(problem) }
}

// Starts the server, and waits until it says that it's ready.
fn start() -> exec.Child {
  program = settings.program("PROGRAM") else panic("PROGRAM isn't set")
  options = exec.Start {
    output: :pipe,
    error: :inherit,
    overrides: exec.any_environment(),
    settings: [
      exec.EnvVar { name: "SEED", value: "7" },
      exec.EnvVar { name: "TURN", value: "50ms" },
      exec.EnvVar { name: "WARDEN_NAME", value: "wanda" },
      exec.EnvVar { name: "WARDEN_PASSWORD", value: "a long password" },
    ],
  }

  :started(server) = exec.start(program, options) else panic("the server didn't start")
  check(Exec.stream(server, :output)?.next() is not none, "the server didn't start")
  server
}

fn sign_in(url: Url, path: Url, name: Str) -> web.Client {
  var api = web.Client { site: web.site(url) }
  token = api.post_json<Session>(path, json.encode(Login { name, password })).token
  api.auth = web.bearer_from_secret(copy token, url)
  api
}

fn treasures_left(api: web.Client) -> Int {
  api.get_json<Floors>("/floors").floors.sum(floor => floor.treasures_left)
}

type Day = exploring | hunting | leaving_torches

// A party's first 26 orders.
fn orders_for(day: Day) -> Text {
  rest = `{"do":"rest","health_below":60},`
  match day {
    :exploring => rest.repeat(26)
    :hunting => rest + `{"do":"hunt","room":126},`.repeat(24) + `{"do":"hunt"},`
    :leaving_torches => `{"do":"leave_torches","room":122,"torches":1},`.repeat(26)
  }
}

fn send_down(api: web.Client, floor: Int, day: Day) -> Text {
  orders = orders_for(day)
    + `{"do":"flee","health_below":30},{"do":"go_home","health_below":40},`
    + "\{\"do\":\"descend\",\"above_floor\":{floor}},"
    + `{"do":"force_lock"}`
  api.post_json<Expedition>(
    "/expeditions",
    json.parse("\{\"bags\":{bags},\"orders\":[{orders}]}").root().json(),
  ).id
}

fn await_return(api: web.Client, id: Str) -> Expedition {
  for _ in 0..600 {
    expedition = api.get_json<Expedition>("/expeditions/{id}")
    if expedition.status != "exploring" { return expedition }
    _ = tasks.sleep(100ms)
  }

  panic("a party never came back")
}

// Returns the ids of all the treasures that the players then have.
fn play_day(edit server: exec.Child, players: [web.Client], day: Day) -> List<Int> {
  ids = List.filled_by(player_count, at => send_down(players[at], 1 + at % 4, day))
  _ = tasks.sleep(10 * turn_length)
  _ = exec.stop(server, :kill, 0s)
  server = start()

  var kept = List<Int>()
  for at, api in players {
    if not await_return(api, ids[at]).loot.is_empty() {
      _ = api.post_json<Expedition>("/expeditions/{ids[at]}/division", `{"shares":[]}`)
    }

    entries = api.get_json<Journal>("/expeditions/{ids[at]}/journal").entries
    for turn in 1..entries.size {
      check(
        entries[turn].at - entries[turn - 1].at == turn_length,
        "a turn was skipped or repeated",
      )
    }

    if day is :leaving_torches {
      check(
        entries.count(entry => entry.text.starts_with("We leave 1 torch")) == 26,
        "an order to leave torches was skipped or repeated",
      )

      check(
        not entries[1..].any(entry => entry.room == 122 and entry.text.contains("from a pack")),
        "a party took its own torches back",
      )
    }

    for adventurer in api.get_json<Company>("/adventurers").adventurers {
      kept += adventurer.treasures.map(treasure => treasure.id)
    }
  }

  kept
}

fn main() {
  url = settings.url("URL") else panic("URL isn't set")
  var server = start()
  warden = sign_in(url, "/login", "wanda")
  for floor in 2..=10 {
    _ = warden.request("/floors/{floor}", web.Request { method: "PUT" })
  }

  at_dawn = treasures_left(warden)

  players = List.filled_by(player_count, at => sign_in(url, "/join", "player{at}"))
  kept = play_day(edit server, players, :exploring)
  check(not kept.is_empty(), "nobody found anything")
  check(Set.of(kept).size == kept.size, "a treasure is in two places")
  check(kept.size + treasures_left(warden) == at_dawn, "a treasure is lost")

  every_second = Restock { from: Moment.epoch(), every_seconds: 1 }
  for floor in 1..=10 {
    request = web.Request { method: "PUT", body: :json(json.encode(every_second)) }
    _ = warden.request("/floors/{floor}/restock", request)
  }

  _ = tasks.sleep(2s)
  check(treasures_left(warden) >= at_dawn, "a hiding place wasn't refilled")
  kept_later = play_day(edit server, players, :hunting)
  check(kept_later.any(id => id > 10_000), "nobody found a new treasure")
  check(Set.of(kept_later).size == kept_later.size, "a treasure is in two places")
  check(Set.of(kept_later).has_all(Set.of(kept)), "a treasure is lost")

  _ = play_day(edit server, players, :leaving_torches)
  check(exec.stop(server, :term, 10s) is :exited(0), "the server didn't stop cleanly")
}
