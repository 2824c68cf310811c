// These tests run the real server, and send parties hunting.
import server/scenarios { start }
import ./first_trip {
  after_first_trip, hiding_places, let_restocks_pass, loot_ids, make_trip, rooms_walked, set_out,
  treasures_left,
}
import ./layout

with scenarios

test "a room that doesn't exist, or that goes with another action, is refused" {
  after_first_trip((ann, _) => {
    expect set_out(ann, 20, `{"do":"hunt","room":199}`).status() == 400
    expect set_out(ann, 20, `{"do":"explore","room":103}`).status() == 400
    expect set_out(ann, 20, `{"do":"hunt","room":1066}`).int_at("orders.0.room") == 1066
  })
}

// Room 105 is a hiding place that isn't on Ann's map, and 104 is on her map but isn't one.
test "a hunt is accepted whatever the map holds, but only follows the map" {
  after_first_trip((ann, _) => {
    orders = `{"do":"hunt","room":105},{"do":"hunt","room":104},{"do":"go_home"}`
    expect rooms_walked(ann, make_trip(ann, 20, orders)) == [122, 0]
  })
}

// Returns the loot, as JSON.
fn hunt_after(restocks: Int) -> Text {
  var loot = ""
  after_first_trip((ann, warden) => {
    let_restocks_pass(warden, restocks)
    trip = make_trip(ann, 18, `{"do":"hunt","room":126},{"do":"hunt"},{"do":"go_home"}`)
    expect rooms_walked(ann, trip)
      == [122, 123, 124, 125, 126, 125, 115, 114, 113, 103, 113, 114, 124, 123, 122, 0]
    expect loot_ids(ann, trip) == [10_103, 10_115, 10_126]
    home = ann.get(trip)
    expect [0, 1].all(at => 25 <= home.int_at("loot.{at}.gold") <= 45)
    expect 5 <= home.int_at("loot.2.gold") <= 25
    loot = home.json_at("loot")

    for at in 0..2 {
      id = ann.get("/expeditions").text_at("expeditions.{at}.id")
      expect ann.post("/expeditions/{id}/division", `{"shares":[]}`).status() == 200
    }

    company = ann.get("/adventurers")
    expect List.filled_by(8, at => company.int_at("adventurers.{at}.treasures.size")).sum() == 6
  })

  loot
}

test "a hunt brings home new treasure, which is the same however many restocks went by" {
  expect hunt_after(restocks: 1) == hunt_after(restocks: 3)
}

test "a party hunts in the first room of its route that it could get home from" {
  (torches, rooms, prize): (Int, List<Int>, Int) = each(
    (11, [122, 123, 124, 125, 126, 125, 124, 123, 122, 0], 10_126),
    (12, [122, 123, 124, 114, 113, 103, 113, 114, 124, 123, 122, 0], 10_103),
  )
  after_first_trip((ann, warden) => {
    let_restocks_pass(warden)
    trip = make_trip(ann, torches, `{"do":"hunt","room":103},{"do":"hunt","room":126}`)
    expect rooms_walked(ann, trip) == rooms and loot_ids(ann, trip) == [prize]
  })
}

test "a map from before there were hiding places gains them as a party looks again" {
  after_first_trip((ann, warden) => {
    start(["OLDER_MAPS=yes"])
    expect ann.get("/map").int_at("rooms.size") == 12 and hiding_places(ann).is_empty()
    id = ann.get("/expeditions").text_at("expeditions.0.id")
    expect ann.post("/expeditions/{id}/division", `{"shares":[]}`).int_at("loot.size") == 3
    let_restocks_pass(warden)
    expect treasures_left(ann) == 20 and hiding_places(ann).is_empty()

    // Her first parties explore elsewhere, and then one passes through room 103 again.
    var walked = List<Int>()
    while not walked.has(103) {
      walked += rooms_walked(ann, make_trip(ann, 16, ""))
      seen = layout.lay_out(7, 1).treasures.keys().filter(room => walked.has(room))
      expect hiding_places(ann) == seen.map(room => Int(room))
    }

    expect not hiding_places(ann).has(126)
  })
}
