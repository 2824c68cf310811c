test "each of a room's treasures has an id of its own, wherever the earlier ones are" {
  var treasures: Treasures = store.Table()
  ring = Treasure { name: "a ring", gold: 5, place: :carried_by("e1") }
  for room in [126, 1026] { treasures.insert(room, ring) }
  for room in [126, 126, 1026, 126] { treasures.insert(next_id(treasures, room), ring) }
  expect treasures.all().keys() == [126, 1026, 10_126, 11_026, 20_126, 30_126]
}
