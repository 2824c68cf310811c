// These tests run the real server on a simulated network, disk and clock.
import tasks
import server/access_test { Customer }
import server/request_search
import server/scenarios { anonymous, kill, set_disk_fault, start, wait }
import server/two_worlds
import ./scenes {
  day_bags, divide_loot, get_expedition, get_journal, ints_in, join, log_in, mapped_rooms,
  send_for_the_day, send_party, set_out, with_server,
}

test "the first floor is opened once, when the server first starts" with scenarios {
  with_server(() => {
    ann = join("ann")
    floors = ann.get("/floors")
    expect floors.int_at("floors.size") == 1

    kill()
    wait(1h)
    start([])
    expect ann.get("/floors").body == floors.body
    expect anonymous().get("/floors").status() == 401
  })
}

test "only the warden opens floors, and in order" with scenarios {
  with_server(() => {
    (ann, warden) = (join("ann"), log_in("wanda"))
    expect ann.put("/floors/2", "").status() == 403
    expect warden.put("/floors/3", "").status() == 409
    for _ in 0..2 {
      expect warden.put("/floors/2", "").int_at("floors.size") == 2
    }

    for floor in 3..=10 { expect warden.put("/floors/{floor}", "").status() == 200 }
    expect warden.put("/floors/11", "").status() == 404
    expect ann.get("/floors").int_at("floors.size") == 10
  })
}

test "a new player has eight adventurers to pick from" with scenarios {
  with_server(() => {
    company = join("ann").get("/adventurers")
    expect company.int_at("adventurers.size") == 8
    expect company.text_at("adventurers.4.adventurer") == "wren"
    expect company.text_at("adventurers.4.knack") == "locks"
  })
}

test "a party sets out from the camp with what was packed" with scenarios {
  with_server(() => {
    (ann, bo) = (join("ann"), join("bo"))
    sent = send_for_the_day(ann)
    expect sent.status() == 201 and sent.text_at("status") == "exploring"
    expect sent.int_at("party.room") == 0 and sent.int_at("party.torches") == 46
    expect sent.int_at("party.rations") == 6 and sent.int_at("party.lockpicks") == 4

    id = sent.text_at("id")
    expect get_expedition(ann, id).body == sent.body
    expect ann.get("/expeditions").text_at("expeditions.0.id") == id
    expect get_expedition(bo, id).status() == 404
    expect bo.get("/expeditions").int_at("expeditions.size") == 0
  })
}

test "bad bags and bad orders are refused" with scenarios {
  with_server(() => {
    ann = join("ann")
    for (from, to) in [
      ("osric", "wren"),
      ("osric", "zed"),
      ("12", "13"),
      ("12", "-1"),
      ("12", "9223372036854775807"),
    ] {
      expect send_party(ann, day_bags.replace(from, to)).status() == 400
    }

    for order in [
      `{"do":"dance"}`,
      `{"do":"rest","health_below":101}`,
      `{"do":"rest","helth_below":50}`,
    ] {
      expect send_for_the_day(ann, order).status() == 400
    }

    expect ann.get("/expeditions").int_at("expeditions.size") == 0
  })
}

test "when a player sends two parties at once, only one goes" with scenarios {
  with_server(() => {
    ann = join("ann")
    statuses = simulate(only: [], () => tasks.map_index(2, _ => send_for_the_day(ann).status()))
    expect statuses.sorted() == [201, 409]
  })
}

test "a player's map has only what their own parties have seen" with scenarios {
  with_server(() => {
    (ann, bo) = (join("ann"), join("bo"))
    _ = send_for_the_day(ann)
    wait(11m)
    expect ann.get("/map").int_at("rooms.size") == 2 and ann.get("/map/1").body.count("[<]") == 2
    wait(12h)
    expect ann.get("/map").int_at("rooms.size") > 10
    expect bo.get("/map").int_at("rooms.size") == 0 and bo.get("/map/1").body.count("[<]") == 1
  })
}

test "a beaten party keeps its map, and the next one sets out with it" with scenarios {
  with_server(() => {
    (ann, warden) = (join("ann"), log_in("wanda"))
    for floor in 2..=3 { _ = warden.put("/floors/{floor}", "") }
    porters = `[{"adventurer":"tam","torches":24},{"adventurer":"maud","torches":16},{"adventurer":"wren","torches":14},{"adventurer":"pike","torches":14}]`
    sent = send_party(ann, porters, `{"do":"descend"}`)
    wait(3h)
    read = get_journal(ann, sent.text_at("id"))
    expect read.text_at("status") == "beaten" and read.int_at("entries.size") == 12
    walked = ints_in(read, "entries", "room")
    expect walked.last() == 361

    rooms = mapped_rooms(ann)
    expect rooms.size == 13 and rooms == [0] + walked.sorted()
    start([])
    expect mapped_rooms(ann) == rooms
    expect send_for_the_day(ann).status() == 201
    expect mapped_rooms(ann) == rooms
  })
}

// The dungeon is shared, so Ann's party keeps to its first rooms, where it leaves no mark.
test "no reply tells others where Ann's party is, or what it has mapped and written"
    with scenarios {
  set_time_limit(5m)
  time_away = each(11m, 1h)  // It's still out, or it's home.
  two_worlds.run(with_server, worlds => {
    (ann, bo, cy) = (join("ann"), join("bo"), join("cy"))
    _ = set_out(bo, torches: 2)
    wait(21m)
    outsiders = [bo, cy, log_in("wanda"), anonymous()]
    id = worlds
      .secretly(owner: ann, outsiders: outsiders, () => set_out(ann, torches: 4))
      .text_at("id")
    wait(time_away)
    for outsider in outsiders { _ = divide_loot(outsider, id) }
    _ = set_out(cy, torches: 2)
    worlds.also_get(["/map/1", "/expeditions?limit=1"])
  })
}

test "a player divides the loot once the party is home, and the shares raise its levels"
    with scenarios {
  with_server(() => {
    ann = join("ann")
    id = send_for_the_day(ann).text_at("id")
    expect divide_loot(ann, id).contains("still_out")

    wait(12h)
    home = get_expedition(ann, id)
    (loot, gold) = (ints_in(home, "loot", "id"), ints_in(home, "loot", "gold").sum())
    expect divide_loot(join("bo"), id).status() == 404
    expect divide_loot(ann, id, [(loot[0], "tam")]).contains("did_not_go")
    expect divide_loot(ann, id, [(loot[0], "wren"), (loot[0], "maud")]).contains("given_twice")
    expect divide_loot(ann, id, [(loot[0], "wren"), (0, "maud")]).contains("not_in_loot")

    expect divide_loot(ann, id, loot.map(each => (each, "brakka"))).text_at("loot.0.kept_by")
      == "brakka"
    expect divide_loot(ann, id).contains("no_loot")
    company = ann.get("/adventurers")
    expect company.int_at("adventurers.0.gold") == gold
      and company.int_at("adventurers.1.gold") == 0
    expect company.int_at("adventurers.0.level") > 1
    expect send_for_the_day(ann).int_at("party.members.0.health")
      == company.int_at("adventurers.0.health")
  })
}

test "when the same loot is divided twice at once, only one division counts" with scenarios {
  with_server(() => {
    ann = join("ann")
    id = send_for_the_day(ann, `{"do":"go_home","loot_at_least":1},{"do":"flee"}`).text_at("id")
    wait(12h)
    prize = get_expedition(ann, id).int_at("loot.0.id")
    heirs: List<Text> = ["wren", "maud"]
    statuses = simulate(
      only: [],
      () => tasks.map_index(2, at => divide_loot(ann, id, [(prize, heirs[at])]).status()),
    )

    expect statuses.sorted() == [200, 409]
    expect get_expedition(ann, id).text_at("loot.0.kept_by")
      == heirs[if statuses[0] == 200 { 0 } else { 1 }]
  })
}

test "a floor that's opened in the evening was still sealed for the morning's missed turns"
    with scenarios {
  with_server(() => {
    (ann, warden) = (join("ann"), log_in("wanda"))
    id = send_for_the_day(ann, `{"do":"descend"}`).text_at("id")
    set_disk_fault(:full)
    wait(9h + 10s)
    set_disk_fault(:ok)
    expect warden.put("/floors/2", "").status() == 200

    wait(5m)
    expect get_journal(ann, id).text_at("status") != "exploring"
    expect not get_journal(ann, id).contains("on floor 2")
    expect get_journal(ann, id).contains("the warden's seal")
  })
}

// No torches are really left, since a pack rightly names its player to whoever finds it, and the
// access test would take that for a leak.
const every_order = """
  \{"do":"go_home","loot_at_least":1}, \{"do":"flee","outmatched":true}, \{"do":"fight"},
  \{"do":"sneak"}, \{"do":"rest","health_below":60}, \{"do":"salvage"}, \{"do":"pick_lock"},
  \{"do":"hunt","room":126}, \{"do":"leave_torches","room":1066,"torches":1},
  \{"do":"explore"}, \{"do":"force_lock"}, \{"do":"descend","above_floor":2}
  """

// The next two tests find each route by themselves. If they can't make a request work, send that
// route one here.
fn set_up_player(name: Str) -> Customer {
  (player, spare) = (join(name), log_in(name))

  // Between them, the two parties have all eight adventurers.
  others = `[{"adventurer":"isolde","torches":1},{"adventurer":"gorm","torches":1},{"adventurer":"pike"},{"adventurer":"tam"}]`
  _ = send_party(player, others)
  wait(21m)

  id = send_for_the_day(player, every_order).text_at("id")
  wait(8h)
  _ = divide_loot(player, id, [(get_expedition(player, id).int_at("loot.0.id"), "wren")])
  Customer {
    people: [player],
    staff: [log_in("wanda")],
    staff_only: ["/floors/:floor", "/floors/:floor/restock"],
    leavers: [(spare, spare.new_request("POST", "/logout", ""))],
  }
}

test "each route keeps players apart" with scenarios {
  set_time_limit(5m)

  // Everyone shares the dungeon, so its count of treasures depends on every player.
  access_test.run(with_server, set_up_player, [:shared_reply("GET /floors")])
}

test "no sequence of requests breaks a rule" (seed: request_search.Seed) with scenarios {
  set_time_limit(5m)
  request_search.run(with_server, seed, set_up_player)
}
