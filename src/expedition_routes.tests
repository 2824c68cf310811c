// These tests run the real server, and send parties hunting.
import server/scenarios
import ./first_trip { after_first_trip, make_trip, rooms_walked, set_out }

with scenarios

test "a room that doesn't exist, or that goes with another action, is refused" {
  after_first_trip((ann, _) => {
    expect set_out(ann, 20, `{"do":"hunt","room":199}`).status() == 400
    expect set_out(ann, 20, `{"do":"explore","room":103}`).status() == 400
    expect set_out(ann, 20, `{"do":"hunt","room":1066}`).int_at("orders.0.room") == 1066
  })
}

// Room 105 is a hiding place that isn't on Ann's map, and 104 is on her map but isn't one.
test "a hunt is accepted whatever the map holds, but only follows the map" {
  after_first_trip((ann, _) => {
    orders = `{"do":"hunt","room":105},{"do":"hunt","room":104},{"do":"go_home"}`
    expect rooms_walked(ann, make_trip(ann, 20, orders)) == [122, 0]
  })
}
