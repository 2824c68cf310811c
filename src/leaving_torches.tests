// These scenes send parties to leave torches, and others to pick them up.
import tasks
import server/scenarios { TestClient, kill, start, wait }
import ./first_trip { after_first_trip }
import ./main
import ./scenes {
  get_expedition, get_journal, join, loot_ids, make_trip, rooms_walked, rooms_with, schedule_floor,
  set_out, time_at, trail,
}

with scenarios

const go_home = `{"do":"go_home"}`
const salvage = `{"do":"salvage"},{"do":"go_home"}`

fn leave(torches: Int, room: Int) -> Text {
  "\{\"do\":\"leave_torches\",\"room\":{room},\"torches\":{torches}}"
}

fn entry_text(player: TestClient, id: Str, at: Int) -> Text {
  get_journal(player, id).text_at("entries.{at}.text")
}

fn leave_eight_in_125(ann: TestClient) -> ignorable Text {
  make_trip(ann, 20, "{leave(8, 125)},{go_home}")
}

test "a party spends a turn leaving torches, and the map shows the pack" {
  after_first_trip((ann, _) => {
    id = leave_eight_in_125(ann)
    expect trail(ann, id)
      == "122 (19), 123 (18), 124 (17), 125 (16), 125 (7), 124 (6), 123 (5), 122 (4), 0 (3)"
    expect entry_text(ann, id, 4) == "We leave 8 torches here for a later party (order 1)."
    expect get_expedition(ann, id).json_at("orders.0") == leave(8, 125)
    expect rooms_with(ann, "has_loot") == [125]
    expect ann.get("/map/1").body.lines()[6][20..23] == "[$]"
  })
}

test "the map shows a pack as soon as it's left" {
  after_first_trip((ann, _) => {
    _ = set_out(ann, 20, leave(8, 125))
    wait(4.5s)
    expect rooms_with(ann, "has_loot").is_empty()
    wait(1s)
    expect rooms_with(ann, "has_loot") == [125]
  })
}

test "the drawing shows a stock at the stairs, until it's taken" {
  after_first_trip((ann, _) => {
    make_trip(ann, 20, "{leave(8, 124)},{leave(2, 122)},{go_home}")
    expect ann.get("/map/1").body.lines()[6] == "        $<$-[ ]-$>$-[ ]-[*]"
    make_trip(ann, 10, salvage)
    expect ann.get("/map/1").body.lines()[6] == "        [<]-[ ]-[>]-[ ]-[*]"
  })
}

test "a later party can be sent for the torches" {
  after_first_trip((ann, _) => {
    leave_eight_in_125(ann)
    expect trail(ann, make_trip(ann, 10, salvage))
      == "122 (9), 123 (8), 124 (7), 125 (14), 124 (13), 123 (12), 122 (11), 0 (10)"
    expect rooms_with(ann, "has_loot").is_empty()
  })
}

test "another player's party can take the torches, and the map doesn't give that away" {
  after_first_trip((ann, _) => {
    leave_eight_in_125(ann)
    bob = join("bob")
    id = set_out(bob, 20).text_at("id")
    wait(30s)
    expect trail(bob, id).starts_with("122 (19), 123 (18), 124 (17), 125 (24), ")
    expect entry_text(bob, id, 3).contains("8 torches from a pack that ann's party")
    expect rooms_with(ann, "has_loot") == [125]
  })
}

test "a party picks up what's there before it leaves its own torches" {
  after_first_trip((ann, _) => {
    leave_eight_in_125(ann)
    expect trail(ann, make_trip(ann, 20, "{leave(16, 125)},{go_home}"))
      == "122 (19), 123 (18), 124 (17), 125 (24), 125 (7), 124 (6), 123 (5), 122 (4), 0 (3)"
    expect trail(ann, make_trip(ann, 10, salvage)).contains("124 (7), 125 (22)")
  })
}

test "a party leaves no more than it can spare, and doesn't go if that's none" {
  (torches, journal): (Int, Str) = each(
    (7, "122 (6), 123 (5), 123 (2), 122 (1), 0 (0)"),
    (6, "122 (5), 123 (4), 123 (2), 122 (1), 0 (0)"),
    (5, "122 (4), 0 (3)"),
  )
  after_first_trip((ann, _) => {
    expect trail(ann, make_trip(ann, torches, "{leave(72, 123)},{go_home}")) == journal
  })
}

const hunt_126 = `{"do":"hunt","room":126}`

test "a party walks back past the torches that it left, even if the server is killed between" {
  after_first_trip((ann, _) => {
    id = set_out(ann, 20, "{leave(5, 123)},{hunt_126},{go_home}").text_at("id")
    wait(4.5s)
    expect rooms_walked(ann, id).size == 4
    if each(false, true) {
      kill()
      start([])
    }

    wait(20s)
    expect trail(ann, id)
      == "122 (19), 123 (18), 123 (12), 124 (11), 125 (10), 126 (9), 125 (8), 124 (7), 123 (6), 122 (5), 0 (4)"
    expect rooms_with(ann, "has_loot") == [123]
  })
}

test "a party that stocks a deeper room leaves an earlier stock alone on its way home" {
  after_first_trip((ann, _) => {
    make_trip(ann, 54, "{leave(40, 124)},{go_home}")
    expect trail(ann, make_trip(ann, 54, "{leave(40, 126)},{go_home}"))
      == "122 (53), 123 (52), 124 (54), 125 (53), 126 (52), 126 (11), 125 (10), 124 (9), 123 (8), 122 (7), 0 (6)"
    expect rooms_with(ann, "has_loot") == [124, 126]
    expect trail(ann, make_trip(ann, 10, salvage)).starts_with("122 (9), 123 (8), 124 (44), ")
  })
}

test "on the step that it turns back, a party takes a room's treasure but not its pack" {
  after_first_trip((ann, warden) => {
    make_trip(ann, 26, "{leave(8, 103)},{go_home}")
    sent = set_out(ann, 54, "{leave(1, 104)},{go_home}")
    id = sent.text_at("id")
    expect schedule_floor(warden, 1, time_at(sent, "left_at") + 7.5s, 3_600).status() == 200
    wait(20s)
    expect trail(ann, id)
      == "122 (53), 123 (52), 124 (51), 114 (50), 113 (49), 103 (54), 104 (53), 104 (51), 103 (50), 113 (49), 114 (48), 124 (47), 123 (46), 122 (45), 0 (44)"
    expect loot_ids(ann, id) == [10_103] and rooms_with(ann, "has_loot") == [103, 104]
  })
}

// In this dungeon, the short way to room 106 is past monsters in 124 and 126. Ann's map also has a
// way around them. Returns the journal of a party that's to flee, and to leave all that it can
// there.
fn stock_106(torches: Int) -> Text {
  var journal = ""
  scenarios.run(main.main, settings: ["SEED=22", "TURN=1s"], () => {
    (ann, flee) = (join("ann"), `{"do":"flee"}`)
    make_trip(ann, 54, flee)
    make_trip(ann, 54, `{"do":"sneak"},` + flee)
    id = make_trip(ann, torches, "{flee},{leave(72, 106)},{go_home}")
    expect entry_text(ann, id, 2).contains("We back out")
    entries = get_journal(ann, id)
    for at in 0..entries.int_at("entries.size") {
      expect entries.int_at("entries.{at}.health_percent") == 100
    }

    journal = trail(ann, id)
  })

  journal
}

test "a party that leaves torches keeps enough to go home around the monster that it fled from" {
  way_around = "106 (11), 116 (10), 115 (9), 114 (8), 113 (7), 103 (6), 102 (5), 101 (4), 111 (3), 121 (2), 122 (1), 0 (0)"
  expect stock_106(torches: 40).ends_with("106 (26), {way_around}")
  expect stock_106(torches: 27).ends_with("106 (13), {way_around}")
}

test "a party passes over an order to leave torches if the way around a monster needs them all" {
  expect stock_106(torches: 26) == "122 (25), 123 (24), 123 (23), 122 (22), 0 (21)"
  expect stock_106(torches: 25) == "122 (24), 123 (23), 123 (22), 122 (21), 0 (20)"
}

test "two orders for one room are each carried out once, and make one pack" {
  after_first_trip((ann, _) => {
    id = make_trip(ann, 26, "{hunt_126},{leave(3, 123)},{leave(4, 123)},{go_home}")
    expect trail(ann, id)
      == "122 (25), 123 (24), 124 (23), 125 (22), 126 (21), 125 (20), 124 (19), 123 (18), 123 (14), 123 (9), 122 (8), 0 (7)"
    expect trail(ann, make_trip(ann, 4, salvage)) == "122 (3), 123 (9), 122 (8), 0 (7)"
  })
}

test "when two parties leave torches in one room at once, the pack has both lots" {
  after_first_trip((ann, _) => {
    bo = join("bo")
    make_trip(bo, 20)
    players = [ann, bo]
    replies = simulate(only: [], () => tasks.map_index(2, at => {
      set_out(players[at], 20, "{leave(3 + at, 123)},{hunt_126},{go_home}")
    }))

    wait(20s)
    for at, reply in replies {
      expect trail(players[at], reply.text_at("id")).ends_with("0 ({6 - at})")
    }

    expect trail(ann, make_trip(ann, 4, salvage)) == "122 (3), 123 (9), 122 (8), 0 (7)"
  })
}

test "whatever fails, torches are left once, and aren't taken back" {
  set_time_limit(5m)
  after_first_trip((ann, _) => {
    start(["TURN=1m"])
    sent = set_out(ann, 20, "{leave(5, 122)},{leave(2, 123)},{go_home}")
    wait(1m + 30s)
    simulate(() => wait(1m))
    wait(8m)
    expect trail(ann, sent.text_at("id")) == "122 (19), 122 (13), 123 (12), 123 (9), 122 (8), 0 (7)"

    start(["TURN=1s"])
    expect trail(ann, make_trip(ann, 4, salvage)) == "122 (8), 123 (9), 122 (8), 0 (7)"
  })
}

// Neither 105 nor 224 is on Ann's map.
test "an order to leave torches is accepted whatever the map holds, but only follows the map" {
  after_first_trip((ann, _) => {
    if_rich = `{"do":"leave_torches","room":123,"torches":2,"loot_at_least":1}`
    id = make_trip(ann, 20, "{leave(2, 105)},{leave(2, 224)},{if_rich},{go_home}")
    expect trail(ann, id) == "122 (19), 0 (18)"
  })
}

test "an order to leave torches needs a room and 1 to 72 torches, and no other takes torches" {
  after_first_trip((ann, _) => {
    orders: List<Text> = [
      `{"do":"leave_torches","torches":8}`,
      `{"do":"leave_torches","room":125}`,
      `{"do":"leave_torches","room":125,"torches":null}`,
      `{"do":"leave_torches","room":125,"torches":8,"outmatched":true}`,
      leave(8, 199),
      leave(8, 0),
      leave(0, 125),
      leave(73, 125),
      `{"do":"hunt","torches":3}`,
    ]

    for order in orders { expect set_out(ann, 20, order).status() == 400 }
    expect set_out(ann, 20, "{leave(1, 100)},{leave(72, 1066)}").status() == 201
  })
}
