// These scenes read back a player's adventurers and map.
import server/scenarios { start, wait }
import ./first_trip { after_first_trip }
import ./layout
import ./scenes {
  divide_loot, get_expedition, get_journal, hiding_places, ints_in, join, let_restocks_pass, log_in,
  make_trip, mapped_rooms, rooms_walked, send_for_the_day, send_to_be_beaten, set_out,
  treasures_left, with_server,
}

with scenarios

test "a new player has eight adventurers to pick from" {
  with_server(() => {
    company = join("ann").get("/adventurers")
    expect company.int_at("adventurers.size") == 8
    expect company.text_at("adventurers.4.adventurer") == "wren"
    expect company.text_at("adventurers.4.knack") == "locks"
  })
}

test "a share raises an adventurer's level at once, but not in a party that's already out" {
  after_first_trip((ann, _) => {
    first = ann.get("/expeditions").text_at("expeditions.0.id")
    out = set_out(ann, 6).text_at("id")
    shares: List<(Int, Str)> = [(103, "brakka"), (115, "brakka"), (126, "brakka")]
    expect divide_loot(ann, first, shares).status() == 200

    company = ann.get("/adventurers")
    expect company.text_at("adventurers.0.adventurer") == "brakka"
    expect company.int_at("adventurers.0.gold") == 96
    expect company.int_at("adventurers.0.level") == 2
    expect company.int_at("adventurers.0.health") == 25

    wait(1.5s)
    expect get_expedition(ann, out).int_at("party.members.0.full_health") == 22
    wait(6s)
    expect set_out(ann, 6).int_at("party.members.0.full_health") == 25
  })
}

test "a player's map has only what their own parties have seen" {
  with_server(() => {
    (ann, bo) = (join("ann"), join("bo"))
    _ = send_for_the_day(ann)
    wait(11m)
    expect ann.get("/map").int_at("rooms.size") == 2 and ann.get("/map/1").body.count("[<]") == 2
    wait(12h)
    expect ann.get("/map").int_at("rooms.size") > 10
    expect bo.get("/map").int_at("rooms.size") == 0 and bo.get("/map/1").body.count("[<]") == 1
  })
}

test "a beaten party keeps its map, and the next one sets out with it" {
  with_server(() => {
    (ann, warden) = (join("ann"), log_in("wanda"))
    for floor in 2..=3 { _ = warden.put("/floors/{floor}", "") }
    sent = send_to_be_beaten(ann)
    wait(3h)
    read = get_journal(ann, sent.text_at("id"))
    expect read.text_at("status") == "beaten" and read.int_at("entries.size") == 12
    walked = ints_in(read, "entries", "room")
    expect walked.last() == 361

    rooms = mapped_rooms(ann)
    expect rooms.size == 13 and rooms == [0] + walked.sorted()
    start([])
    expect mapped_rooms(ann) == rooms
    expect send_for_the_day(ann).status() == 201
    expect mapped_rooms(ann) == rooms
  })
}

test "a map shows the hiding places that its player's parties have looked into" {
  after_first_trip((ann, _) => {
    expect ann.get("/map").int_at("rooms.size") == 12
    expect hiding_places(ann) == [103, 115, 126]

    // The rooms are read off the drawing as README.md says.
    lines = ann.get("/map/1").body.lines()
    var marked = List<Int>()
    for row in 0..7 {
      for column in 0..7 {
        if lines[2 + 2 * row].slice(4 * column, 4 * column + 3) == "[*]" {
          marked.push(100 + 10 * row + column)
        }
      }
    }

    expect marked == [103, 115, 126]

    bo = join("bo")
    expect hiding_places(bo).is_empty()
    expect not bo.get("/map/1").body.lines()[2..16].any(line => line.contains("*"))
  })
}

test "a map from before there were hiding places gains them as a party looks again" {
  after_first_trip((ann, warden) => {
    start(["OLDER_MAPS=yes"])
    expect ann.get("/map").int_at("rooms.size") == 12 and hiding_places(ann).is_empty()
    id = ann.get("/expeditions").text_at("expeditions.0.id")
    expect divide_loot(ann, id).int_at("loot.size") == 3
    let_restocks_pass(warden)
    expect treasures_left(ann) == 20 and hiding_places(ann).is_empty()

    // Her first parties explore elsewhere, and then one passes through room 103 again.
    var walked = List<Int>()
    while not walked.has(103) {
      walked += rooms_walked(ann, make_trip(ann, 16))
      seen = layout.lay_out(7, 1).treasures.keys().filter(room => walked.has(room))
      expect hiding_places(ann) == seen.map(room => Int(room))
    }

    expect not hiding_places(ann).has(126)
  })
}
