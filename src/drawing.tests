import ./chart { Sketch }
import ./grid { camp }
import ./layout

test "a map shows known rooms, and only the doorways of the rooms beyond" {
  var chart = Chart()
  chart.record(100, Sketch { name: "hall", open: [camp, 101], locked: [110] })
  chart.record(101, Sketch { name: "lair", open: [100, 102, 111], has_loot: true })
  chart.record(111, Sketch { name: "well", open: [101, 211] })
  expect draw(chart, 1).lines()[2..6] == ["[<]-[$]- ?", " #   |", " ?  [>]", ""]
}

test "a hiding place is marked, unless the room has stairs or loot to show" {
  var chart = Chart()
  empty = Sketch { name: "nook", open: [], is_hiding_place: true }
  chart.record(100, empty)
  chart.record(101, Sketch { ..empty, has_loot: true })
  chart.record(102, Sketch { ..empty, open: [202] })
  chart.record(103, Sketch { ..empty, is_hiding_place: false })
  expect draw(chart, 1).lines()[2] == "[*] [$] [>] [ ]"
}

test "each room on a map is drawn, on any floor" (seed: u16, floor: Floor) {
  var chart = Chart()
  for room, laid_out in layout.lay_out(seed, floor).rooms {
    chart.record(room, Sketch { name: laid_out.name, open: laid_out.exits })
    grid_lines = draw(chart, floor).lines()[2..2 + 2 * side]
    expect grid_lines.sum(line => line.count("[")) == chart.rooms.size
  }
}

test "a room's mark shows both its stairs and its loot, and is in the legend" {
  (stairs, arrow): (List<RoomId>, Str) = each(([], ""), ([100], "<"), ([300], ">"))
  (has_loot, is_hiding_place) = (each(false, true), each(false, true))
  var chart = Chart()
  chart.record(200, Sketch { name: "nook", open: stairs, has_loot, is_hiding_place })
  lines = draw(chart, 2).lines()
  mark = lines[2]
  expect mark.size == 3 and mark.contains("$") == has_loot
  expect ["<", ">"].all(shown => mark.contains(shown) == (shown == arrow))
  expect mark.contains("*") == (is_hiding_place and not has_loot and stairs.is_empty())
  expect mark == "[ ]" or lines[lines.size - 1].contains(mark)
}
