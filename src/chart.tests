fn chart_of(rooms: [(RoomId, List<RoomId>)]) -> Chart {
  var chart = Chart()
  for (room, open) in rooms { chart.record(room, Sketch { name: "a room", open }) }
  chart
}

// A ring of rooms 1 to 6, of which 6 has only been seen through its doorways.
fn broken_ring() -> Chart {
  chart_of([(1, [6, 2]), (2, [1, 3]), (3, [2, 4]), (4, [3, 5]), (5, [4, 6])])
}

test "a shortcut isn't used until its room is known" {
  var chart = broken_ring()
  expect chart.shortest_route(5, 1) == some([5, 4, 3, 2, 1])
  expect chart.shortest_route(5, 6) is none

  chart.record(6, Sketch { name: "the shortcut", open: [1, 5] })
  expect chart.shortest_route(5, 1) == some([5, 6, 1])
}

test "routes come nearest first, and stay out of shunned rooms" {
  expect broken_ring().routes_from(2, []).keys() == [2, 1, 3, 4, 5]
  expect broken_ring().routes_from(2, [4]).keys() == [2, 1, 3]
}

test "a door that's seen open from one side is open from both" {
  var chart = Chart()
  chart.record(1, Sketch { name: "outside", open: [], locked: [2] })
  chart.record(2, Sketch { name: "inside", open: [], locked: [1] })
  expect chart.shortest_route(1, 2) is none

  chart.record(2, Sketch { name: "inside", open: [1] })
  expect chart.shortest_route(1, 2) == some([1, 2]) and chart.rooms[1].locked.is_empty()
}
