// Draws one floor of a chart as text.
import ./chart { Chart }
import ./grid { Floor, floor_of, room_at, RoomId, side }

const legend = "[<] stairs up   [>] stairs down   [$] loot left behind   $<$ $>$ stairs with loot   [*] hiding place   # locked   ? unexplored"

pub fn draw(chart: Chart, floor: Floor) -> Text {
  var lines: List<Text> = ["Floor {floor}", ""]
  for row in 0..side {
    var rooms = "", doors_below = ""
    for column in 0..side {
      room = room_at(floor, row, column)
      rooms.add(draw_room(chart, room))
      if column + 1 < side {
        rooms.add(draw_door(chart, room, room_at(floor, row, column + 1), "-"))
      }

      if row + 1 < side {
        doors_below.add(" {draw_door(chart, room, room_at(floor, row + 1, column), "|")}  ")
      }
    }

    lines.push(rooms.trim_end())
    lines.push(doors_below.trim_end())
  }

  lines.push(legend)
  lines.join("\n") + "\n"
}

fn draw_room(chart: Chart, room: RoomId) -> Str {
  if chart.rooms.get(room) is not some(sketch) {
    is_glimpsed = chart.rooms.any((_, beside) => beside.open.has(room) or beside.locked.has(room))
    return if is_glimpsed { " ? " } else { "   " }
  }

  if sketch.open.any(exit => floor_of(exit) > floor_of(room)) {
    return if sketch.has_loot { "$>$" } else { "[>]" }
  }

  if sketch.open.any(exit => floor_of(exit) < floor_of(room)) {
    return if sketch.has_loot { "$<$" } else { "[<]" }
  }

  if sketch.has_loot { return "[$]" }
  if sketch.is_hiding_place { "[*]" } else { "[ ]" }
}

fn draw_door(chart: Chart, a: RoomId, b: RoomId, if_open: Str) -> Text {
  for (from, to) in [(a, b), (b, a)] {
    sketch = chart.rooms.get(from) else continue
    if sketch.open.has(to) { return if_open }
    if sketch.locked.has(to) { return "#" }
  }

  " "
}
