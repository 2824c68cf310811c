import ./grid { floor_of }

test "every room can be reached, by passages that go both ways" (seed: Int, floor: Floor) {
  rooms = lay_out(seed, floor).rooms
  var reached = Set.of([landing(floor)]), waiting: List<RoomId> = [landing(floor)]
  while waiting.pop() is some(room) {
    for exit in rooms[room].exits.filter(exit => floor_of(exit) == floor) {
      expect rooms[exit].exits.count(back => back == room) == 1
      if not reached.has(exit) { waiting.push(exit) }
      reached.add(exit)
    }
  }

  expect reached.size == side * side
}

test "one flight of stairs joins each floor to the one above" (seed: Int, floor: Floor) {
  up = lay_out(seed, floor).rooms[landing(floor)].exits.filter(exit => floor_of(exit) < floor)
  if floor == 1 {
    expect up == [camp]
  } else {
    above = lay_out(seed, floor - 1).rooms
    expect above.filter((_, room) => room.exits.has(landing(floor))).keys() == up and up.size == 1
  }
}

test "the seed decides the layout" {
  expect lay_out(7, 1) == lay_out(7, 1)
  expect lay_out(7, 1) != lay_out(8, 1)
}

test "each room on a floor has its own name, and something to notice" (seed: Int, floor: Floor) {
  rooms = lay_out(seed, floor).rooms.values()
  expect Set.of(rooms.map(room => room.name)).size == rooms.size
  expect rooms.all(room => not room.detail.is_empty())
}
