import random
import ./fixtures { dawn, new_party, whole_map }
import ./heroes { Bag, Hero }
import ./layout { Room }
import ./loot { Pack }
import ./model
import ./monsters { Monster }
import ./orders { Order, Torches }
import ./treasure { Treasure }
import ./trek { Trek }

// A hall, with a locked door to a vault.
const hall = 122
const vault = 123

fn small_dungeon() -> Dungeon {
  var dungeon = Dungeon {}
  dungeon.pitch_camp(0)
  dungeon.floors.insert(1, dawn)
  dungeon.rooms.insert(hall, Room { name: "the hall", exits: [camp, vault] })
  dungeon.rooms.insert(vault, Room { name: "the vault", exits: [hall] })
  dungeon.locks.insert((hall, vault), :locked)
  dungeon
}

fn party_of(name: Str, dungeon: Dungeon, orders: Str) -> Party {
  heroes: List<Hero> = [:brakka, :gorm, :wren, :maud]
  bags = heroes.map(adventurer => Bag { adventurer, torches: 5, rations: 1, lockpicks: 1 })
  new_party(name, bags, orders, dungeon.sketch(camp))
}

// Plays one turn, and returns its story.
fn step(edit party: Party, edit dungeon: Dungeon, seed: Int = 0) -> Text {
  var scene = Scene(random.stream(seed, party.trek.torches), dawn)
  play(edit party, edit dungeon, edit scene)
  scene.story()
}

// Plays turns until the expedition is over, and returns their stories.
fn play_out(edit party: Party, edit dungeon: Dungeon, seed: Int = 0) -> Text {
  var stories = [step(edit party, edit dungeon, seed)].map(story => story)
  while party.trek.here != camp and not party.is_beaten() {
    stories.push(step(edit party, edit dungeon, seed))
  }

  stories.join("\n")
}

test "without an order, a party leaves a lock alone" {
  var dungeon = small_dungeon(), party = party_of("ann", dungeon, "[]")
  expect play_out(edit party, edit dungeon) == """
    We take the stairs down to the hall, on floor 1.
    There's nothing more that we can reach, so we turn back. We climb out into daylight, and the camp.
    """
  expect party.trek.torches == 18 and not party.trek.chart.knows(vault)
}

test "a door that one party opens is open for the next" {
  var dungeon = small_dungeon()
  var ann = party_of("ann", dungeon, each(`[{"do":"pick_lock"}]`, `[{"do":"force_lock"}]`))
  var bo = party_of("bo", dungeon, "[]")
  _ = step(edit bo, edit dungeon)  // Bo's party sees the door while it's still locked.
  _ = play_out(edit ann, edit dungeon)

  expect play_out(edit bo, edit dungeon).contains("the mark of ann's party")
  expect ann.visited.has(vault) and bo.visited.has(vault)
}

test "a failed try at a lock costs a lockpick and a torch" (seed: Int) {
  var dungeon = small_dungeon(), party = party_of("ann", dungeon, `[{"do":"pick_lock"}]`)
  _ = step(edit party, edit dungeon, seed)
  _ = step(edit party, edit dungeon, seed)
  expect party.trek.torches == 18
  expect party.lockpicks == if party.trek.here == vault { 4 } else { 3 }
}

test "forcing a door hurts, but knocks nobody down" (seed: Int) {
  var dungeon = small_dungeon(), party = party_of("ann", dungeon, `[{"do":"force_lock"}]`)
  party.members[1].health = 2
  _ = play_out(edit party, edit dungeon, seed)
  expect party.members[1].health == 1
}

test "a rest takes a ration, and heals twice as much if the healer is standing" {
  var dungeon = small_dungeon(), party = party_of("ann", dungeon, `[{"do":"rest"}]`)
  _ = step(edit party, edit dungeon)
  for edit member in party.members {
    member.health = if member.hero == :gorm { 1 } else { 0 }
  }

  _ = step(edit party, edit dungeon)
  expect party.members.map(member => member.health) == [6, 6, 3, 3]
  _ = step(edit party, edit dungeon)
  expect party.members.map(member => member.health) == [17, 15, 8, 9]
  expect party.rations == 2 and party.trek.torches == 17
}

// The vault is unlocked, and has this monster in it.
fn dungeon_with(monster: Monster) -> Dungeon {
  var dungeon = small_dungeon()
  dungeon.locks.remove((hall, vault))
  dungeon.monsters.insert(vault, monster)
  dungeon
}

test "a party that flees stays where it was, maps the room, and doesn't try it again" {
  var dungeon = dungeon_with(Monster { kind: :ogre, floor: 1 })
  var party = party_of("ann", dungeon, `[{"do":"flee"}]`)
  expect play_out(edit party, edit dungeon).count("We back out (order 1).") == 1
  expect party.trek.chart.knows(vault) and not party.visited.has(vault)
  expect party.trek.torches == 17
}

test "a party with torches to spare goes home around the monster that it fled from" {
  // The vault is a shortcut between the hall and room 124. The long way is by 132, 133 and 134.
  var dungeon = dungeon_with(Monster { kind: :ogre, floor: 1 })
  ring: List<RoomId> = [hall, vault, 124, 134, 133, 132]
  for at, room in ring {
    dungeon.rooms.put(room, Room {
      name: "room {room}",
      exits: [ring[(at + 1) % 6], ring[(at + 5) % 6]],
    })
  }

  _ = dungeon.rooms.update(hall, room => room.exits.push(camp))
  var party = party_of("ann", dungeon, `[{"do":"flee"}]`)
  story = play_out(edit party, edit dungeon)
  expect party.visited.has(124) and party.trek.here == camp
  expect story.count("There's an ogre here") == 1 and party.health_percent() == 100
}

type Spot = Int where 0 <= it < 49  // a room's position on its floor
type Spare = Int where 0 <= it <= 12

fn can_get_home(dungeon: Dungeon, from: RoomId, torches: Int, avoiding: [RoomId]) -> Bool {
  var reached = Set.of([from])
  for _ in 0..torches {
    exits = reached.keys().flat_map(room => dungeon.room(room).exits)
    reached.extend(exits.filter(exit => dungeon.rooms.has(exit) and not avoiding.has(exit)))
  }

  reached.has(camp)
}

fn room_in(spot: Spot) -> RoomId { grid.room_at(1, spot / 7, spot % 7) }

// Floor 1, with no locks or monsters.
fn open_dungeon(seed: Int) -> Dungeon {
  var dungeon = Dungeon {}
  dungeon.pitch_camp(seed)
  dungeon.open_floor(1, dawn)
  dungeon.locks.clear()
  dungeon.monsters.clear()
  dungeon
}

// A party that knows every room, has walked to `start` and is under an order to go home.
fn party_at(dungeon: Dungeon, start: Spot, spare_torches: Spare) -> Party {
  chart = whole_map(dungeon)
  way_in = chart.shortest_route(camp, room_in(start)) else panic("every room can be reached")
  var party = party_of("ann", dungeon, `[{"do":"go_home"}]`)
  party.trek = Trek.set_out(chart, dungeon.sketch(camp), 2 * (way_in.size - 1) + spare_torches)
  for room in way_in[1..] { party.trek.walk(room, dungeon.sketch(room)) }
  party
}

test "a party only goes back into a room that it fled from if it has to" (
  seed: Int,
  start: Spot,
  shunned: [Spot; 6],
  spare_torches: Spare,
) {
  var dungeon = open_dungeon(seed), party = party_at(dungeon, start, spare_torches)
  party.shunned = shunned.filter(spot => spot != start).map(spot => room_in(spot))
  torches = party.trek.torches

  _ = play_out(edit party, edit dungeon)
  kept_out_of = party.shunned.filter(room => not party.visited.has(room))
  for room in party.shunned.filter(room => party.visited.has(room)) {
    expect not can_get_home(dungeon, room_in(start), torches, kept_out_of + [room])
  }

  // Nor does it go further out of its way than it has to.
  steps = torches - party.trek.torches
  expect not can_get_home(dungeon, room_in(start), steps - 1, kept_out_of)
}

test "leaving torches never costs a party its way around the rooms that it fled from" (
  seed: Int,
  start: Spot,
  shunned: [Spot; 2],
  spare_torches: Spare,
  stocks: [(Spot, Torches); 2],
) {
  var dungeon = open_dungeon(seed), party = party_at(dungeon, start, spare_torches)

  // It has fled from a room on its shortest way home, and from one anywhere.
  (here, way_home) = (room_in(start), copy party.trek.way_home)
  rooms = [way_home[shunned[0] % way_home.size], room_in(shunned[1])]
  party.shunned = rooms.filter(room => room != here and room != camp)
  could_go_around = can_get_home(dungeon, here, party.trek.torches, party.shunned)

  // It leaves torches where it stands or next door, and then goes home.
  nearby = [here] + dungeon.room(here).exits.filter(exit => floor_of(exit) == 1)
  for (spot, torches) in stocks {
    party.orders.insert(0, Order {
      action: :leave_torches,
      room: nearby[spot % nearby.size],
      torches,
    })
  }

  while party.trek.here != camp {
    (was, intent) = (copy party, model.intent(party, dungeon, dawn))
    _ = step(edit party, edit dungeon)
    expect party.is_homeward == (intent.action == :go_home)
    expect party.trek.torches == was.trek.torches - 1 - (intent.leaves?.1 else 0)
    expect not (could_go_around and party.shunned.has(party.trek.here))
  }
}

test "a monster that one party kills is dead for the next" {
  var dungeon = dungeon_with(Monster { kind: :rat, floor: 1 })
  var ann = party_of("ann", dungeon, "[]"), bo = party_of("bo", dungeon, "[]")
  expect play_out(edit ann, edit dungeon).contains("kills it")
  expect play_out(edit bo, edit dungeon).contains("a dead rat, the work of ann's party")
  expect bo.health_percent() == 100
}

fn hide(edit dungeon: Dungeon, room: RoomId, gold: Size) {
  dungeon.treasures.insert(room, Treasure { name: "a ring", gold, place: :lying_in(room) })
}

test "a guarded treasure waits for a party that gets past its guard" {
  var dungeon = dungeon_with(Monster { kind: :rat, floor: 1 })
  hide(edit dungeon, vault, 30)
  var timid = party_of("ann", dungeon, `[{"do":"flee"}]`)
  var bold = party_of("bo", dungeon, each("[]", `[{"do":"sneak"}]`))
  var late = party_of("cy", dungeon, "[]")
  _ = play_out(edit timid, edit dungeon)
  _ = play_out(edit bold, edit dungeon)
  _ = play_out(edit late, edit dungeon)
  expect [timid, bold, late].map(party => loot.carried_gold(party, dungeon)) == [0, 30, 0]
}

test "a party can tell a hiding place, even if it's empty or the party is driven off" {
  var dungeon = dungeon_with(Monster { kind: :ogre, floor: 1 })
  hide(edit dungeon, vault, 30)

  // A treasure that's dropped in the hall doesn't make that a hiding place.
  treasure.move(edit dungeon.treasures, vault, each(:lying_in(vault), :lying_in(hall)))
  var party = party_of("ann", dungeon, `[{"do":"flee"}]`)
  _ = play_out(edit party, edit dungeon)
  expect not party.visited.has(vault)
  expect party.trek.chart.rooms.filter((_, sketch) => sketch.is_hiding_place).keys() == [vault]
}

test "a party can be told to quit while it's ahead" {
  var dungeon = dungeon_with(Monster { kind: :rat, floor: 1 })
  hide(edit dungeon, hall, 30)
  var party = party_of("ann", dungeon, `[{"do":"go_home","loot_at_least":30}]`)
  expect play_out(edit party, edit dungeon).contains("We turn for home (order 1).")
  expect not party.visited.has(vault)
}

test "all that a beaten party had stays where it fell" {
  var dungeon = dungeon_with(Monster { kind: :ogre, floor: 10 })
  hide(edit dungeon, hall, 30)
  var party = party_of("ann", dungeon, "[]")
  _ = play_out(edit party, edit dungeon)
  expect party.is_beaten() and dungeon.treasures.get(hall)?.place == :lying_in(vault)
  expect dungeon.packs.get(vault)
    == Pack { player_name: "ann", torches: 18, rations: 4, lockpicks: 4 }
  expect party.trek.chart.rooms[vault].has_loot
}

test "a pack that's dropped in flight waits for a later party" {
  var dungeon = dungeon_with(Monster { kind: :ogre, floor: 1 })
  hide(edit dungeon, hall, 30)
  var ann = party_of("ann", dungeon, `[{"do":"flee","health_below":100}]`)
  expect play_out(edit ann, edit dungeon)
    .contains("We drop a pack, with 8 torches, 2 rations and 2 lockpicks.")
  expect (ann.trek.torches, ann.rations, ann.lockpicks) == (9, 2, 2)
  expect loot.carried_gold(ann, dungeon) == 0

  dungeon.monsters.remove(vault)
  var bo = party_of("bo", dungeon, "[]")
  expect play_out(edit bo, edit dungeon).contains("from a pack that ann's party dropped")
  expect (bo.trek.torches, bo.rations, bo.lockpicks) == (24, 6, 6)
  expect loot.carried_gold(bo, dungeon) == 30 and not dungeon.packs.has(vault)
}

test "what doesn't fit in the bags stays in the pack" {
  var dungeon = small_dungeon(), party = party_of("bo", dungeon, "[]")
  dungeon.packs.insert(hall, Pack { player_name: "ann", torches: 30, rations: 9, lockpicks: 1 })
  _ = step(edit party, edit dungeon)
  expect party.free_space() == 0
  expect dungeon.packs.get(hall)
    == Pack { player_name: "ann", torches: 0, rations: 4, lockpicks: 1 }
}

// Ann's party has left 5 torches in the hall and gone on to the vault.
fn past_a_depot(edit dungeon: Dungeon) -> Party {
  dungeon.locks.remove((hall, vault))
  var party = party_of("ann", dungeon, `[{"do":"leave_torches","room":122,"torches":5}]`)
  for _ in 0..3 { _ = step(edit party, edit dungeon) }
  expect party.trek.here == vault and party.trek.torches == 12
  party
}

test "where it has left torches, a party takes treasure but nothing from the pack" {
  var dungeon = small_dungeon(), party = past_a_depot(edit dungeon)
  added_to = Pack { player_name: "bo", torches: 9, rations: 2, lockpicks: 1 }
  dungeon.packs.put(hall, added_to)
  hide(edit dungeon, hall, 30)

  // It comes back to leave more, or else on its way home.
  is_outward = each(true, false)
  if is_outward { party.spent_orders.clear() }
  expect not step(edit party, edit dungeon).contains("pack")
  expect party.trek.here == hall and party.is_homeward != is_outward
  expect dungeon.packs.get(hall) == added_to and loot.carried_gold(party, dungeon) == 30
  expect (party.trek.torches, party.rations, party.lockpicks) == (11, 4, 4)
}

test "a party that has left torches still takes the packs in other rooms" {
  var dungeon = small_dungeon()
  dungeon.packs.insert(vault, Pack { player_name: "bo", torches: 0, rations: 2, lockpicks: 0 })
  expect past_a_depot(edit dungeon).rations == 6
}

test "torches that are left join what didn't fit in the bags" {
  var dungeon = small_dungeon()
  dungeon.packs.insert(hall, Pack { player_name: "bo", torches: 40, rations: 9, lockpicks: 1 })
  var party = party_of("ann", dungeon, `[{"do":"leave_torches","room":122,"torches":1}]`)
  expect play_out(edit party, edit dungeon).contains("We leave 1 torch here")
  expect dungeon.packs.get(hall)
    == Pack { player_name: "ann", torches: 6, rations: 9, lockpicks: 1 }
}

test "a party that knows no way around a room that it fled from keeps just its shortest way's torches" {
  var dungeon = small_dungeon(), party = past_a_depot(edit dungeon)
  party.shunned.push(hall)
  party.orders.push(Order { action: :leave_torches, room: vault, torches: 72 })
  expect step(edit party, edit dungeon).contains("We leave 9 torches") and party.trek.torches == 2
}

test "a party that has turned back leaves no torches" {
  var dungeon = small_dungeon(), party = past_a_depot(edit dungeon)
  party.spent_orders.clear()
  party.is_homeward = true
  expect not play_out(edit party, edit dungeon).contains("We leave")
}
