// Plays generated days twice: as the server does, and by a plain model that makes each restock by
// itself, on time, as README.md says.
import server/saved_state
import ./fixtures { dawn, keeps_the_rules, new_state, send_down, whole_map }
import ./heroes { Bag, Hero }
import ./loot { Pack }
import ./orders { Order }

type Seed = Int where 0 <= it <= 1_000
type Minutes = Int where 1 <= it <= 25
type OpenFloor = Int where 1 <= it <= 2
type Player = Int where 0 <= it <= 2

type Deed =
  | schedules(OpenFloor, minutes_ago: Minutes, every: Minutes)
  | unschedules(OpenFloor)
  | sends_down(Player)

// If the server is behind, it hasn't played or restocked anything since the last deed.
data Step { pause: Minutes, deed: Deed, is_behind: Bool }

// Times are whole minutes, so that restocks and turns often tie.
const turn_length = 2m

// Its state has no schedules, and only plays the turns.
type Model {
  state: State,
  now: Moment = dawn,
  schedules: Map<Int, (Moment, Duration)> = Map(),
  refills: Map<Int, Int> = Map(),  // by room
}

fn Model.pass_a_minute(edit self) {
  @now += 1m
  for floor, (from, every) in copy @schedules {
    if @now >= from and (@now - from).seconds() % every.seconds() == 0 { @restock(floor) }
  }

  while schedule.next_turn(@state) is some((player, at)) and at <= @now {
    schedule.play_turn(edit @state, player)
  }
}

fn Model.restock(edit self, floor: Floor) {
  seed = @state.dungeon.seed
  places = @state.dungeon.treasures.all().values().map(found => found.place)
  occupied = @state.outings.all().values().map(outing => outing.party.trek.here)
  for room in layout.lay_out(seed, floor).treasures.keys() {
    if places.has(:lying_in(room)) or occupied.has(room) { continue }
    @refills.increment(room)
    id = room + 10_000 * @refills[room]
    @state.dungeon.treasures.insert(id, layout.refill(seed, room, id))
  }
}

// Follows the cue as jobs.when_due does, and checks each change against the rules.
fn catch_up(edit state: State, now: Moment) {
  var last = (dawn, copy "")
  while state.cue.all().to_list().first() is some((key, at)) and at <= now {
    expect (at, key) > last
    last = (at, key)

    before = copy state
    var tx = saved_state.fake_tx("", now)
    schedule.on_cue(edit state, edit tx, key)
    expect keeps_the_rules(before, state, now)
  }
}

// Sends a party down, and copies it into the model. The players all know both floors. One hunts on
// each, and one drops its loot as it flees.
fn join_the_day(edit state: State, edit model: Model, number: Player) {
  player = "player {number}"
  if state.outings.has(player) { return }
  rankings: [Order; 3] = [
    Order { action: :sneak },
    Order { action: :descend },
    Order { action: :flee, health_below: 97 },
  ]

  four: List<Hero> = [:brakka, :osric, :gorm, :pike]
  bags = four.map(adventurer => Bag { adventurer, torches: 4 })
  orders = [rankings[number], Order { action: :hunt }]
  id = send_down(edit state, player, orders, bags, model.now, turn_length)
  model.state.outings.insert(player, state.outings.get(player) else panic("it has set out"))
  model.state.expeditions.insert(
    (player, id),
    state.expeditions.get((player, id)) else panic("it has a record"),
  )
}

fn act(edit state: State, edit model: Model, deed: Deed) {
  match deed {
    :sends_down(player) => join_the_day(edit state, edit model, player)
    :schedules(floor, minutes_ago, every) => if not is_due(state.restocks, floor, model.now) {
      from = model.now - 1m * minutes_ago
      state.restocks.put(
        floor,
        Restock { every_seconds: 60 * every, next_at: from }.after(model.now),
      )
      model.schedules[floor] = (from, 1m * every)
    }
    :unschedules(floor) => if not is_due(state.restocks, floor, model.now) {
      state.restocks.remove(floor)
      _ = model.schedules.swap_remove(floor)
    }
  }

  schedule.cue_next(edit state)
}

// Returns how many treasures were added.
fn compare_days(seed: Seed, steps: [Step]) -> ignorable Int {
  var state = new_state(seed, floors: 2)
  chart = whole_map(state.dungeon)
  for number in 0..3 { state.charts.put("player {number}", chart) }

  var model = Model { state: copy state }
  for number in 0..3 { join_the_day(edit state, edit model, number) }
  for step in steps {
    for _ in 0..step.pause { model.pass_a_minute() }
    if not step.is_behind { catch_up(edit state, model.now) }
    act(edit state, edit model, step.deed)
  }

  for _ in 0..60 { model.pass_a_minute() }
  catch_up(edit state, model.now)

  (real, plain) = (state.dungeon, model.state.dungeon)
  expect real.treasures.all().to_list() == plain.treasures.all().to_list()
  expect real.monsters.all().to_list() == plain.monsters.all().to_list()
  expect real.packs.all().to_list() == plain.packs.all().to_list()
  expect real.locks.all().to_list() == plain.locks.all().to_list()
  expect state.journals.all().to_list() == model.state.journals.all().to_list()
  expect state.charts.all().to_list() == model.state.charts.all().to_list()
  expect state.turns_played == model.state.turns_played
  model.refills.values().sum()
}

test "a day goes as if each restock were made on time, however far behind the server is" (
  seed: Seed,
  every: Minutes,
  steps: [Step; 4],
) {
  set_time_limit(120s)
  first = Step { pause: 1, deed: :schedules(1, 1, every), is_behind: false }
  compare_days(seed, [first] + copy steps[..])
}

test "the model's days have treasure to add on both floors" {
  is_behind = each(false, true)
  steps = [Deed.schedules(1, 1, 1), :schedules(2, 1, 3), :sends_down(0), :sends_down(1)].map(
    deed => Step { pause: 12, deed, is_behind }
  )
  expect compare_days(7, steps) >= 5
}

test "a restock passes over a room with a dropped treasure, and not one with a pack" {
  var state = new_state()
  treasure.move(edit state.dungeon.treasures, 115, :carried_by("e1"))
  treasure.move(edit state.dungeon.treasures, 126, :lying_in(115))
  state.dungeon.packs.insert(126, Pack { player_name: "bo", torches: 1, rations: 0, lockpicks: 0 })
  state.restocks.put(1, Restock { every_seconds: 1, next_at: dawn })
  make_due(edit state, dawn + 1h)
  expect state.dungeon.treasures.all().after(199).keys() == [10_126]
}
