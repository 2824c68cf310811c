// These tests run the real server on a simulated network, disk and clock.
import sim
import tasks
import server/access_test { Customer }
import server/request_search
import server/scenarios {
  Reply, TestClient, anonymous, as_user, checkpoint, kill, power_loss, set_disk_fault, start, wait,
}
import server/two_worlds
import ./layout
import ./scenes {
  day_bags, divide_loot, get_expedition, get_journal, ints_in, join, log_in, mapped_rooms,
  send_for_the_day, send_party, set_out, time_at, time_now, usual_settings, with_server,
}

test "the first floor is opened once, when the server first starts" with scenarios {
  with_server(() => {
    ann = join("ann")
    floors = ann.get("/floors")
    expect floors.int_at("floors.size") == 1

    kill()
    wait(1h)
    start([])
    expect ann.get("/floors").body == floors.body
    expect anonymous().get("/floors").status() == 401
  })
}

test "only the warden opens floors, and in order" with scenarios {
  with_server(() => {
    (ann, warden) = (join("ann"), log_in("wanda"))
    expect ann.put("/floors/2", "").status() == 403
    expect warden.put("/floors/3", "").status() == 409
    for _ in 0..2 {
      expect warden.put("/floors/2", "").int_at("floors.size") == 2
    }

    for floor in 3..=10 { expect warden.put("/floors/{floor}", "").status() == 200 }
    expect warden.put("/floors/11", "").status() == 404
    expect ann.get("/floors").int_at("floors.size") == 10
  })
}

test "a new player has eight adventurers to pick from" with scenarios {
  with_server(() => {
    company = join("ann").get("/adventurers")
    expect company.int_at("adventurers.size") == 8
    expect company.text_at("adventurers.4.adventurer") == "wren"
    expect company.text_at("adventurers.4.knack") == "locks"
  })
}

test "a party sets out from the camp with what was packed" with scenarios {
  with_server(() => {
    (ann, bo) = (join("ann"), join("bo"))
    sent = send_for_the_day(ann)
    expect sent.status() == 201 and sent.text_at("status") == "exploring"
    expect sent.int_at("party.room") == 0 and sent.int_at("party.torches") == 46
    expect sent.int_at("party.rations") == 6 and sent.int_at("party.lockpicks") == 4

    id = sent.text_at("id")
    expect get_expedition(ann, id).body == sent.body
    expect ann.get("/expeditions").text_at("expeditions.0.id") == id
    expect get_expedition(bo, id).status() == 404
    expect bo.get("/expeditions").int_at("expeditions.size") == 0
  })
}

test "bad bags and bad orders are refused" with scenarios {
  with_server(() => {
    ann = join("ann")
    for (from, to) in [
      ("osric", "wren"),
      ("osric", "zed"),
      ("12", "13"),
      ("12", "-1"),
      ("12", "9223372036854775807"),
    ] {
      expect send_party(ann, day_bags.replace(from, to)).status() == 400
    }

    for order in [
      `{"do":"dance"}`,
      `{"do":"rest","health_below":101}`,
      `{"do":"rest","helth_below":50}`,
    ] {
      expect send_for_the_day(ann, order).status() == 400
    }

    expect ann.get("/expeditions").int_at("expeditions.size") == 0
  })
}

test "when a player sends two parties at once, only one goes" with scenarios {
  with_server(() => {
    ann = join("ann")
    statuses = simulate(only: [], () => tasks.map_index(2, _ => send_for_the_day(ann).status()))
    expect statuses.sorted() == [201, 409]
  })
}

test "a party takes a turn every ten minutes, and is home by the evening" with scenarios {
  with_server(() => {
    ann = join("ann")
    id = send_for_the_day(ann).text_at("id")
    wait(25m)
    expect get_journal(ann, id).int_at("entries.size") == 2
    expect get_expedition(ann, id).int_at("party.torches") == 44

    wait(8h)
    expect get_journal(ann, id).text_at("status") == "home"
    expect get_journal(ann, id).contains("daylight")
    expect get_journal(join("bo"), id).status() == 404

    // The next party has the first one's map.
    next_id = send_for_the_day(ann).text_at("id")
    wait(8h)
    expect not get_journal(ann, id).contains("follow the map")
    expect get_journal(ann, next_id).contains("follow the map")
  })
}

test "a player's map has only what their own parties have seen" with scenarios {
  with_server(() => {
    (ann, bo) = (join("ann"), join("bo"))
    _ = send_for_the_day(ann)
    wait(11m)
    expect ann.get("/map").int_at("rooms.size") == 2 and ann.get("/map/1").body.count("[<]") == 2
    wait(12h)
    expect ann.get("/map").int_at("rooms.size") > 10
    expect bo.get("/map").int_at("rooms.size") == 0 and bo.get("/map/1").body.count("[<]") == 1
  })
}

test "a beaten party keeps its map, and the next one sets out with it" with scenarios {
  with_server(() => {
    (ann, warden) = (join("ann"), log_in("wanda"))
    for floor in 2..=3 { _ = warden.put("/floors/{floor}", "") }
    porters = `[{"adventurer":"tam","torches":24},{"adventurer":"maud","torches":16},{"adventurer":"wren","torches":14},{"adventurer":"pike","torches":14}]`
    sent = send_party(ann, porters, `{"do":"descend"}`)
    wait(3h)
    read = get_journal(ann, sent.text_at("id"))
    expect read.text_at("status") == "beaten" and read.int_at("entries.size") == 12
    walked = ints_in(read, "entries", "room")
    expect walked.last() == 361

    rooms = mapped_rooms(ann)
    expect rooms.size == 13 and rooms == [0] + walked.sorted()
    start([])
    expect mapped_rooms(ann) == rooms
    expect send_for_the_day(ann).status() == 201
    expect mapped_rooms(ann) == rooms
  })
}

// The dungeon is shared, so Ann's party keeps to its first rooms, where it leaves no mark.
test "no reply tells others where Ann's party is, or what it has mapped and written"
    with scenarios {
  set_time_limit(5m)
  time_away = each(11m, 1h)  // It's still out, or it's home.
  two_worlds.run(with_server, worlds => {
    (ann, bo, cy) = (join("ann"), join("bo"), join("cy"))
    _ = set_out(bo, torches: 2)
    wait(21m)
    outsiders = [bo, cy, log_in("wanda"), anonymous()]
    id = worlds
      .secretly(owner: ann, outsiders: outsiders, () => set_out(ann, torches: 4))
      .text_at("id")
    wait(time_away)
    for outsider in outsiders { _ = divide_loot(outsider, id) }
    _ = set_out(cy, torches: 2)
    worlds.also_get(["/map/1", "/expeditions?limit=1"])
  })
}

// The two parties are alike, so the one that sets out first reaches each room first.
test "a treasure goes to the party that reaches it first, however close the race" with scenarios {
  with_server(() => {
    (ann, bo) = (join("ann"), join("bo"))
    at_dawn = ann.get("/floors").int_at("floors.0.treasures_left")
    orders = `{"do":"go_home","loot_at_least":1},{"do":"flee"}`
    (first, second) = (send_for_the_day(bo, orders), send_for_the_day(ann, orders))
    wait(12h)

    first_loot = get_expedition(bo, first.text_at("id"))
    second_loot = get_expedition(ann, second.text_at("id"))
    expect first_loot.int_at("loot.size") == 1 and second_loot.int_at("loot.size") == 1
    expect first_loot.int_at("loot.0.id") != second_loot.int_at("loot.0.id")
    expect first_loot.text_at("ended_at") < second_loot.text_at("ended_at")
    expect ann.get("/floors").int_at("floors.0.treasures_left") == at_dawn - 2
  })
}

test "a player divides the loot once the party is home, and the shares raise its levels"
    with scenarios {
  with_server(() => {
    ann = join("ann")
    id = send_for_the_day(ann).text_at("id")
    expect divide_loot(ann, id).contains("still_out")

    wait(12h)
    home = get_expedition(ann, id)
    (loot, gold) = (ints_in(home, "loot", "id"), ints_in(home, "loot", "gold").sum())
    expect divide_loot(join("bo"), id).status() == 404
    expect divide_loot(ann, id, [(loot[0], "tam")]).contains("did_not_go")
    expect divide_loot(ann, id, [(loot[0], "wren"), (loot[0], "maud")]).contains("given_twice")
    expect divide_loot(ann, id, [(loot[0], "wren"), (0, "maud")]).contains("not_in_loot")

    expect divide_loot(ann, id, loot.map(each => (each, "brakka"))).text_at("loot.0.kept_by")
      == "brakka"
    expect divide_loot(ann, id).contains("no_loot")
    company = ann.get("/adventurers")
    expect company.int_at("adventurers.0.gold") == gold
      and company.int_at("adventurers.1.gold") == 0
    expect company.int_at("adventurers.0.level") > 1
    expect send_for_the_day(ann).int_at("party.members.0.health")
      == company.int_at("adventurers.0.health")
  })
}

test "when the same loot is divided twice at once, only one division counts" with scenarios {
  with_server(() => {
    ann = join("ann")
    id = send_for_the_day(ann, `{"do":"go_home","loot_at_least":1},{"do":"flee"}`).text_at("id")
    wait(12h)
    prize = get_expedition(ann, id).int_at("loot.0.id")
    heirs: List<Text> = ["wren", "maud"]
    statuses = simulate(
      only: [],
      () => tasks.map_index(2, at => divide_loot(ann, id, [(prize, heirs[at])]).status()),
    )

    expect statuses.sorted() == [200, 409]
    expect get_expedition(ann, id).text_at("loot.0.kept_by")
      == heirs[if statuses[0] == 200 { 0 } else { 1 }]
  })
}

// Three parties set out a few minutes apart. Returns what their journals say once `day` is over.
fn race(day: fn()) -> List<Text> {
  var stories = List<Text>()
  with_server(() => {
    parties = ["ann", "bo", "cy"].map(name => {
      player = join(name)
      wait(3m)
      (player, send_for_the_day(player).text_at("id"))
    })

    day()
    for (player, id) in parties {
      read = get_journal(player, id)
      expect read.text_at("status") != "exploring"
      for at in 0..read.int_at("entries.size") { stories.push(read.text_at("entries.{at}.text")) }
    }
  })

  stories
}

test "a day goes the same way if the server is down for most of it" with scenarios {
  usual = race(() => wait(12h))
  interrupted = race(() => {
    wait(35m)
    power_loss()
    wait(12h)
    start([])
    wait(1m)
  })

  expect interrupted == usual
}

// Sends four parties down at once. Some leave in the same millisecond, so all their turns are tied.
fn send_tied_parties() -> List<(TestClient, Text)> {
  var players = ["ann", "bo", "cy", "di"].map(name => join(name))
  if each(false, true) { players.reverse() }  // Players' ids are in the order that they joined.
  sent = tasks.map_index(players.size, at => send_for_the_day(players[at]))
  expect Set.of(sent.map(reply => reply.text_at("left_at"))).size < sent.size
  List.filled_by(players.size, at => (players[at], sent[at].text_at("id")))
}

test "tied turns all come on time" with scenarios {
  with_server(() => {
    start(["TURN=1s"])
    parties = send_tied_parties()
    wait(100ms)
    for turn in 1..=5 {
      wait(1s)
      for (player, id) in parties {
        expect get_journal(player, id).int_at("entries.size") == turn
      }
    }
  })
}

test "tied turns that were missed are all played as soon as the server starts" with scenarios {
  with_server(() => {
    parties = send_tied_parties()
    kill()
    wait(12h)
    start([])
    wait(1s)
    for (player, id) in parties {
      expect get_journal(player, id).text_at("status") != "exploring"
    }
  })
}

const every_second = `{"from":"2027-01-01T00:00:00Z","every_seconds":1}`

type Damage =
  | lost_room    // the first of floor 2, so a party's turn panics as it goes down
  | stray_entry  // where the next turn's should go

fn damage_the_data(damage: Damage) {
  with saved_state.Store = database.open() {
    database.change(rules.no_caller(), (state, _) => match damage {
      :lost_room => state.dungeon.rooms.remove(layout.landing(2))
      :stray_entry => {
        ((player, id, _), entry) = state.journals.all().to_list()[0]
        turn = state.journals.count_under((player, id))
        state.journals.insert((player, id, turn + 1), entry)
      }
    })

    database.close()
  }
}

fn main_on_damaged_data() -> u8 {
  if Env.get("DAMAGE") is some(name) and Damage.from_name(name) is some(damage) {
    damage_the_data(damage) catch e { panic("{e}") }
  }

  main()
}

test "a party whose turn panics is brought home with its loot, and the others go on"
    with scenarios {
  sim.allow_panics(20)
  scenarios.run(main_on_damaged_data, settings: usual_settings, () => {
    (ann, bo) = (join("ann"), join("bo"))
    _ = log_in("wanda").put("/floors/2", "")
    start(["DAMAGE=lost_room"])
    since = checkpoint()
    stuck = send_for_the_day(
      ann,
      `{"do":"descend","loot_at_least":1},{"do":"flee","outmatched":true}`,
    ).text_at("id")
    other = send_for_the_day(bo).text_at("id")

    wait(3h + 5m)
    expect get_journal(ann, stuck).text_at("status") == "home"
      and get_journal(ann, stuck).contains("Something is amiss")
    expect divide_loot(ann, stuck).int_at("loot.size") >= 1
    expect since.was_logged("a turn couldn't be played")
    expect get_journal(bo, other).int_at("entries.size") == 18
      and not get_journal(bo, other).contains("amiss")
    expect send_for_the_day(ann).status() == 201
  })
}

test "restocks between several broken turns don't make the others wait any longer" with scenarios {
  sim.allow_panics(40)
  scenarios.run(main_on_damaged_data, settings: usual_settings, () => {
    warden = log_in("wanda")
    _ = warden.put("/floors/2", "")
    players = ["ann", "bo", "cy", "di", "ed"].map(name => join(name))
    start(["DAMAGE=lost_room", "TURN=1m"])
    expect warden.put("/floors/1/restock", every_second).status() == 200

    // They all try the stairs on their fourth turn, apart from the last.
    ids = List.filled_by(5, at => {
      wait(2s)
      send_for_the_day(players[at], if at < 4 { `{"do":"descend"}` } else { "" }).text_at("id")
    })

    wait(4m + 70s)
    for at in 0..4 {
      expect get_journal(players[at], ids[at]).contains("Something is amiss")
    }

    expect get_journal(players[4], ids[4]).int_at("entries.size") == 5
  })
}

// Watches a party that has just set out until its trip is over, and returns the longest that one of
// its turns was seen to be overdue.
fn worst_delay(player: TestClient, sent: Reply, turn_length: Duration) -> Duration {
  var worst = 0s
  loop {
    read = get_journal(player, sent.text_at("id"))
    if read.text_at("status") != "exploring" { return worst }
    due = time_at(sent, "left_at") + turn_length * (read.int_at("entries.size") + 1)
    worst = max(worst, time_now() - due)
    expect worst < 10m
    wait(1s)
  }
}

fn was_rescued(player: TestClient, sent: Reply) -> Bool {
  get_journal(player, sent.text_at("id")).contains("Something is amiss")
}

test "six broken turns hold up another party for about a minute in all" with scenarios {
  sim.allow_panics(100)
  scenarios.run(main_on_damaged_data, settings: usual_settings, () => {
    _ = log_in("wanda").put("/floors/2", "")
    start(["DAMAGE=lost_room", "TURN=5s"])
    stuck = List.filled_by(6, at => {
      player = join("player{at}")
      wait(1.1s)
      (player, set_out(player, 20, `{"do":"descend"}`))
    })

    start(["TURN=1s"])
    ann = join("ann")
    sent = set_out(ann, 54, `{"do":"flee"}`)
    expect worst_delay(ann, sent, 1s) <= 61s
    expect not was_rescued(ann, sent)
    expect stuck.all(((player, theirs)) => was_rescued(player, theirs))
  })
}

type Pause = Int where 0 <= it <= 9  // in seconds

// A party that's sent down the stairs has a broken turn there. The rest have sound turns among
// them.
data Departure { pause: Pause, descends: Bool }

test "however broken turns, sound ones and restocks fall, none is much over a minute late" (
  departures: [Departure; 8],
  is_restocked: Bool,
  was_down: Bool,
  is_disk_slow: Bool,
) with scenarios {
  set_time_limit(5m)
  sim.allow_panics(200)
  scenarios.run(main_on_damaged_data, settings: usual_settings, () => {
    warden = log_in("wanda")
    _ = warden.put("/floors/2", "")
    start(["DAMAGE=lost_room", "TURN=10s"])
    if is_restocked {
      expect warden.put("/floors/1/restock", every_second).status() == 200
    }

    others = List.filled_by(departures.size, at => {
      player = join("player{at}")
      wait(1s * departures[at].pause)
      (player, set_out(player, 12, if departures[at].descends { `{"do":"descend"}` } else { "" }))
    })

    kill()
    if was_down { wait(5m) }
    start(["TURN=3s"])
    if is_disk_slow { set_disk_fault(:slow(10ms)) }
    ann = join("ann")
    sent = set_out(ann, 54, `{"do":"flee"}`)
    expect worst_delay(ann, sent, 3s) <= 61s
    expect not was_rescued(ann, sent)

    wait(3m)
    for at, (player, theirs) in others {
      expect was_rescued(player, theirs) == departures[at].descends
    }
  })
}

test "the others go on if one party's journal can't take its next entry" with scenarios {
  sim.allow_panics(20)
  scenarios.run(main_on_damaged_data, settings: usual_settings, () => {
    (ann, bo) = (join("ann"), join("bo"))
    (stuck, other) = (send_for_the_day(ann).text_at("id"), send_for_the_day(bo).text_at("id"))
    wait(11m)
    start(["DAMAGE=stray_entry"])

    wait(21m)
    expect get_journal(bo, other).int_at("entries.size") == 3
    expect get_journal(ann, stuck).text_at("entries.2.text").contains("Something is amiss")
  })
}

test "a rescued party keeps its map, and the next one sets out with it" with scenarios {
  sim.allow_panics(20)
  scenarios.run(main_on_damaged_data, settings: usual_settings, () => {
    ann = join("ann")
    id = send_for_the_day(ann).text_at("id")
    wait(31m)
    rooms = mapped_rooms(ann)
    expect rooms.size == 4
    start(["DAMAGE=stray_entry"])

    wait(11m)
    expect get_journal(ann, id).contains("Something is amiss")
    expect mapped_rooms(ann) == rooms
    expect send_for_the_day(ann).status() == 201
    expect mapped_rooms(ann) == rooms
  })
}

test "a day goes the same way if the disk is full for an hour of it" with scenarios {
  usual = race(() => wait(12h))
  interrupted = race(() => {
    set_disk_fault(:full)
    wait(1h)
    set_disk_fault(:ok)
    wait(11h)
  })

  expect interrupted == usual
}

test "a floor that's opened in the evening was still sealed for the morning's missed turns"
    with scenarios {
  with_server(() => {
    (ann, warden) = (join("ann"), log_in("wanda"))
    id = send_for_the_day(ann, `{"do":"descend"}`).text_at("id")
    set_disk_fault(:full)
    wait(9h + 10s)
    set_disk_fault(:ok)
    expect warden.put("/floors/2", "").status() == 200

    wait(5m)
    expect get_journal(ann, id).text_at("status") != "exploring"
    expect not get_journal(ann, id).contains("on floor 2")
    expect get_journal(ann, id).contains("the warden's seal")
  })
}

test "whatever fails, a party sets out once, and no turn is skipped or repeated" with scenarios {
  set_time_limit(5m)
  with_server(() => {
    ann = join("ann")
    retrying = ann.with_header("idempotency-key", "morning")
    first = simulate(() => {
      reply = send_for_the_day(retrying)
      wait(21m, jumps: 3)
      reply
    })

    id = send_for_the_day(retrying).text_at("id")
    if first.end is :status(201) { expect first.text_at("id") == id }
    expect ann.get("/expeditions").int_at("expeditions.size") == 1

    wait(21m, jumps: 3)
    read = get_journal(ann, id)
    expect read.int_at("entries.size") >= 2
    for at in 0..read.int_at("entries.size") {
      expect read.int_at("entries.{at}.torches") == 45 - at
    }
  })
}

// No torches are really left, since a pack rightly names its player to whoever finds it, and the
// access test would take that for a leak.
const every_order = """
  \{"do":"go_home","loot_at_least":1}, \{"do":"flee","outmatched":true}, \{"do":"fight"},
  \{"do":"sneak"}, \{"do":"rest","health_below":60}, \{"do":"salvage"}, \{"do":"pick_lock"},
  \{"do":"hunt","room":126}, \{"do":"leave_torches","room":1066,"torches":1},
  \{"do":"explore"}, \{"do":"force_lock"}, \{"do":"descend","above_floor":2}
  """

// The next two tests find each route by themselves. If they can't make a request work, send that
// route one here.
fn set_up_player(name: Str) -> Customer {
  (player, spare) = (join(name), log_in(name))

  // Between them, the two parties have all eight adventurers.
  others = `[{"adventurer":"isolde","torches":1},{"adventurer":"gorm","torches":1},{"adventurer":"pike"},{"adventurer":"tam"}]`
  _ = send_party(player, others)
  wait(21m)

  id = send_for_the_day(player, every_order).text_at("id")
  wait(8h)
  _ = divide_loot(player, id, [(get_expedition(player, id).int_at("loot.0.id"), "wren")])
  Customer {
    people: [player],
    staff: [log_in("wanda")],
    staff_only: ["/floors/:floor", "/floors/:floor/restock"],
    leavers: [(spare, spare.new_request("POST", "/logout", ""))],
  }
}

test "each route keeps players apart" with scenarios {
  set_time_limit(5m)

  // Everyone shares the dungeon, so its count of treasures depends on every player.
  access_test.run(with_server, set_up_player, [:shared_reply("GET /floors")])
}

test "no sequence of requests breaks a rule" (seed: request_search.Seed) with scenarios {
  set_time_limit(5m)
  request_search.run(with_server, seed, set_up_player)
}
