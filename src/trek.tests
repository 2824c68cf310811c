// A ring of eight rooms, of which the camp is one.
fn in_ring(room: RoomId) -> Sketch {
  Sketch { name: "a room", open: [(room + 1) % 8, (room + 7) % 8] }
}

// Walks around the ring until the party has to turn back, and returns how far it got.
fn walk_out(edit trek: Trek) -> RoomId {
  while not trek.must_turn_back() and trek.here < 7 {
    trek.walk(trek.here + 1, in_ring(trek.here + 1))
  }

  trek.here
}

test "a party goes as far as half of its torches, and gets home on the rest" {
  torches = each(0..14)
  var trek = Trek.set_out(Chart(), in_ring(camp), torches)
  expect walk_out(edit trek) == torches / 2

  while trek.way_home.get(1) is some(next) { trek.walk(next, in_ring(next)) }
  expect trek.here == camp and trek.torches == torches % 2
}

test "finding a shortcut frees the torches that the long way needed" {
  var trek = Trek.set_out(Chart(), in_ring(camp), 14)
  expect walk_out(edit trek) == 7
  expect trek.way_home == [7, camp] and trek.spare_torches() == 6
}

test "only spare torches are shed" {
  var trek = Trek.set_out(Chart(), in_ring(camp), 6)
  trek.walk(1, in_ring(1))
  expect [trek.shed_torches(), trek.shed_torches(), trek.shed_torches()] == [2, 1, 0]
}
