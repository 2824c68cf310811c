// These scenes send parties to hunt in the hiding places on their maps.
import server/scenarios
import ./first_trip { after_first_trip }
import ./scenes {
  divide_loot, get_expedition, let_restocks_pass, loot_ids, make_trip, rooms_walked, set_out,
}

with scenarios

test "a room that doesn't exist, or that goes with another action, is refused" {
  after_first_trip((ann, _) => {
    expect set_out(ann, 20, `{"do":"hunt","room":199}`).status() == 400
    expect set_out(ann, 20, `{"do":"explore","room":103}`).status() == 400
    expect set_out(ann, 20, `{"do":"hunt","room":1066}`).int_at("orders.0.room") == 1066
  })
}

// Room 105 is a hiding place that isn't on Ann's map, and 104 is on her map but isn't one.
test "a hunt is accepted whatever the map holds, but only follows the map" {
  after_first_trip((ann, _) => {
    orders = `{"do":"hunt","room":105},{"do":"hunt","room":104},{"do":"go_home"}`
    expect rooms_walked(ann, make_trip(ann, 20, orders)) == [122, 0]
  })
}

// Returns the loot, as JSON.
fn hunt_after(restocks: Int) -> Text {
  var loot = ""
  after_first_trip((ann, warden) => {
    let_restocks_pass(warden, restocks)
    id = make_trip(ann, 18, `{"do":"hunt","room":126},{"do":"hunt"},{"do":"go_home"}`)
    expect rooms_walked(ann, id)
      == [122, 123, 124, 125, 126, 125, 115, 114, 113, 103, 113, 114, 124, 123, 122, 0]
    expect loot_ids(ann, id) == [10_103, 10_115, 10_126]
    home = get_expedition(ann, id)
    expect [0, 1].all(at => 25 <= home.int_at("loot.{at}.gold") <= 45)
    expect 5 <= home.int_at("loot.2.gold") <= 25
    loot = home.json_at("loot")

    for at in 0..2 {
      expect divide_loot(ann, ann.get("/expeditions").text_at("expeditions.{at}.id")).status()
        == 200
    }

    company = ann.get("/adventurers")
    expect List.filled_by(8, at => company.int_at("adventurers.{at}.treasures.size")).sum() == 6
  })

  loot
}

test "a hunt brings home new treasure, which is the same however many restocks went by" {
  expect hunt_after(restocks: 1) == hunt_after(restocks: 3)
}

test "a party hunts in the first room of its route that it could get home from" {
  (torches, rooms, prize): (Int, List<Int>, Int) = each(
    (11, [122, 123, 124, 125, 126, 125, 124, 123, 122, 0], 10_126),
    (12, [122, 123, 124, 114, 113, 103, 113, 114, 124, 123, 122, 0], 10_103),
  )
  after_first_trip((ann, warden) => {
    let_restocks_pass(warden)
    id = make_trip(ann, torches, `{"do":"hunt","room":103},{"do":"hunt","room":126}`)
    expect rooms_walked(ann, id) == rooms and loot_ids(ann, id) == [prize]
  })
}
