// These tests run the real server, and read back what a player's map shows.
import server/scenarios
import ./first_trip { after_first_trip }
import ./scenes { hiding_places, join }

with scenarios

test "a map shows the hiding places that its player's parties have looked into" {
  after_first_trip((ann, _) => {
    expect ann.get("/map").int_at("rooms.size") == 12
    expect hiding_places(ann) == [103, 115, 126]

    // The rooms are read off the drawing as README.md says.
    lines = ann.get("/map/1").body.lines()
    var marked = List<Int>()
    for row in 0..7 {
      for column in 0..7 {
        if lines[2 + 2 * row].slice(4 * column, 4 * column + 3) == "[*]" {
          marked.push(100 + 10 * row + column)
        }
      }
    }

    expect marked == [103, 115, 126]

    bo = join("bo")
    expect hiding_places(bo).is_empty()
    expect not bo.get("/map/1").body.lines()[2..16].any(line => line.contains("*"))
  })
}
