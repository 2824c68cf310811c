import ./grid { floor_of }

test "every room can be reached, by passages that go both ways" (seed: Int, floor: Floor) {
  rooms = lay_out(seed, floor).rooms
  var reached = Set.of([landing(floor)]), waiting: List<RoomId> = [landing(floor)]
  while waiting.pop() is some(room) {
    for exit in rooms[room].exits.filter(exit => floor_of(exit) == floor) {
      expect rooms[exit].exits.count(back => back == room) == 1
      if not reached.has(exit) { waiting.push(exit) }
      reached.add(exit)
    }
  }

  expect reached.size == side * side
}

test "one flight of stairs joins each floor to the one above" (seed: Int, floor: Floor) {
  up = lay_out(seed, floor).rooms[landing(floor)].exits.filter(exit => floor_of(exit) < floor)
  if floor == 1 {
    expect up == [camp]
  } else {
    above = lay_out(seed, floor - 1).rooms
    expect above.filter((_, room) => room.exits.has(landing(floor))).keys() == up and up.size == 1
  }
}

test "the seed decides the layout" {
  expect lay_out(7, 1) == lay_out(7, 1)
  expect lay_out(7, 1) != lay_out(8, 1)
}

test "each room on a floor has its own name, and something to notice" (seed: Int, floor: Floor) {
  rooms = lay_out(seed, floor).rooms.values()
  expect Set.of(rooms.map(room => room.name)).size == rooms.size
  expect rooms.all(room => not room.detail.is_empty())
}

type Refills = Int where 1 <= it <= 1_000_000

test "a room's later treasures are drawn by the same rules as its first" (
  seed: Int,
  floor: Floor,
  refills: Refills,
) {
  laid_out = lay_out(seed, floor)
  for room, first in laid_out.treasures {
    bonus = 2 * (laid_out.monsters.get(room)?.kind.health else 0)
    for found in [first, refill(seed, room, room + 10_000 * refills)] {
      expect found.gold % floor == 0 and 5 <= found.gold / floor - bonus <= 25
      expect found.name.words().list() is ["a", material, trinket]
        and materials.has(material)
        and trinkets.has(trinket)
      expect found.place == :lying_in(room)
    }
  }
}

test "each refill is a fresh draw, and so is each seed's" {
  in_turn = List.filled_by(300, at => refill(7, 126, 10_126 + 10_000 * at))
  expect Set.of(in_turn.map(found => found.gold)).size == 21
  expect Set.of(in_turn.map(found => found.name)).size > 50
  expect Set.of(List.filled_by(20, seed => refill(seed, 126, 10_126).name)).size > 10
}

// A seed gives the same first treasures as it did before there were restocks.
expect lay_out(7, 1).treasures.values().sum(found => found.gold) == 793
