// Tests the rescue on damaged rows, first by itself, and then in scenes of the real server.
import sim
import server/saved_state
import server/scenarios { Reply, TestClient, checkpoint, kill, set_disk_fault, start, wait }
import ./fixtures { dawn, keeps_the_rules, new_state, send_down }
import ./heroes
import ./layout
import ./main
import ./scenes {
  divide_loot, get_journal, join, log_in, mapped_rooms, send_for_the_day, set_out, time_at,
  time_now, usual_settings,
}

// Something that could be wrong with the rows that a party's turn reads.
type RowFault =
  | no_record
  | no_journal
  | no_rooms
  | entry_numbered(Int)
  | turn_count(Int)
  | members(List<heroes.Member>)

test "a party can be brought home whatever is wrong with its rows" (faults: List<RowFault>) {
  var state = new_state()
  id = send_down(edit state, "ann")
  schedule.play_turn(edit state, "ann")
  send_down(edit state, "bo", at: dawn + 15m)

  entry = state.journals.all().values()[0]
  for fault in faults {
    match fault {
      :no_record => state.expeditions.remove(("ann", id))
      :no_journal => state.journals.clear()
      :no_rooms => state.dungeon.rooms.clear()
      :entry_numbered(number) => state.journals.put(("ann", id, number), entry)
      :turn_count(turns) => _ = state.outings.update("ann", outing => { outing.turns = turns })
      :members(members) =>
        _ = state.outings.update("ann", outing => { outing.party.members = members })
    }
  }

  before = copy state
  bring_home(edit state, "ann")
  expect keeps_the_rules(before, state, dawn + 1h)
  expect schedule.next_turn(state) is some(("bo", _))
  expect state.expeditions.get(("ann", id))?.status == :home or faults.has(:no_record)
  expect state.journals.all().values().count(each => each.text.contains("Something is amiss")) == 1
}

// ## Scenes

const every_second = `{"from":"2027-01-01T00:00:00Z","every_seconds":1}`

type Damage =
  | lost_room    // the first of floor 2, so a party's turn panics as it goes down
  | stray_entry  // where the next turn's should go

fn damage_the_data(damage: Damage) {
  with saved_state.Store = database.open() {
    database.change(rules.no_caller(), (state, _) => match damage {
      :lost_room => state.dungeon.rooms.remove(layout.landing(2))
      :stray_entry => {
        ((player, id, _), entry) = state.journals.all().to_list()[0]
        turn = state.journals.count_under((player, id))
        state.journals.insert((player, id, turn + 1), entry)
      }
    })

    database.close()
  }
}

fn main_on_damaged_data() -> u8 {
  if Env.get("DAMAGE") is some(name) and Damage.from_name(name) is some(damage) {
    damage_the_data(damage) catch e { panic("{e}") }
  }

  main.main()
}

// The scene damages the data by starting the server again, as with `DAMAGE=lost_room`.
fn with_damage(scene: fn()) {
  scenarios.run(main_on_damaged_data, settings: usual_settings, scene)
}

test "a party whose turn panics is brought home with its loot, and the others go on"
    with scenarios {
  sim.allow_panics(20)
  with_damage(() => {
    (ann, bo) = (join("ann"), join("bo"))
    _ = log_in("wanda").put("/floors/2", "")
    start(["DAMAGE=lost_room"])
    since = checkpoint()
    stuck = send_for_the_day(
      ann,
      `{"do":"descend","loot_at_least":1},{"do":"flee","outmatched":true}`,
    ).text_at("id")
    other = send_for_the_day(bo).text_at("id")

    wait(3h + 5m)
    expect get_journal(ann, stuck).text_at("status") == "home"
      and get_journal(ann, stuck).contains("Something is amiss")
    expect divide_loot(ann, stuck).int_at("loot.size") >= 1
    expect since.was_logged("a turn couldn't be played")
    expect get_journal(bo, other).int_at("entries.size") == 18
      and not get_journal(bo, other).contains("amiss")
    expect send_for_the_day(ann).status() == 201
  })
}

test "restocks between several broken turns don't make the others wait any longer" with scenarios {
  sim.allow_panics(40)
  with_damage(() => {
    warden = log_in("wanda")
    _ = warden.put("/floors/2", "")
    players = ["ann", "bo", "cy", "di", "ed"].map(name => join(name))
    start(["DAMAGE=lost_room", "TURN=1m"])
    expect warden.put("/floors/1/restock", every_second).status() == 200

    // They all try the stairs on their fourth turn, apart from the last.
    ids = List.filled_by(5, at => {
      wait(2s)
      send_for_the_day(players[at], if at < 4 { `{"do":"descend"}` } else { "" }).text_at("id")
    })

    wait(4m + 70s)
    for at in 0..4 {
      expect get_journal(players[at], ids[at]).contains("Something is amiss")
    }

    expect get_journal(players[4], ids[4]).int_at("entries.size") == 5
  })
}

// Watches a party that has just set out until its trip is over, and returns the longest that one of
// its turns was seen to be overdue.
fn worst_delay(player: TestClient, sent: Reply, turn_length: Duration) -> Duration {
  var worst = 0s
  loop {
    read = get_journal(player, sent.text_at("id"))
    if read.text_at("status") != "exploring" { return worst }
    due = time_at(sent, "left_at") + turn_length * (read.int_at("entries.size") + 1)
    worst = max(worst, time_now() - due)
    expect worst < 10m
    wait(1s)
  }
}

fn was_rescued(player: TestClient, sent: Reply) -> Bool {
  get_journal(player, sent.text_at("id")).contains("Something is amiss")
}

test "six broken turns hold up another party for about a minute in all" with scenarios {
  sim.allow_panics(100)
  with_damage(() => {
    _ = log_in("wanda").put("/floors/2", "")
    start(["DAMAGE=lost_room", "TURN=5s"])
    stuck = List.filled_by(6, at => {
      player = join("player{at}")
      wait(1.1s)
      (player, set_out(player, 20, `{"do":"descend"}`))
    })

    start(["TURN=1s"])
    ann = join("ann")
    sent = set_out(ann, 54, `{"do":"flee"}`)
    expect worst_delay(ann, sent, 1s) <= 61s
    expect not was_rescued(ann, sent)
    expect stuck.all(((player, theirs)) => was_rescued(player, theirs))
  })
}

type Pause = Int where 0 <= it <= 9  // in seconds

// A party that's sent down the stairs has a broken turn there. The rest have sound turns among
// them.
data Departure { pause: Pause, descends: Bool }

test "however broken turns, sound ones and restocks fall, none is much over a minute late" (
  departures: [Departure; 8],
  is_restocked: Bool,
  was_down: Bool,
  is_disk_slow: Bool,
) with scenarios {
  set_time_limit(5m)
  sim.allow_panics(200)
  with_damage(() => {
    warden = log_in("wanda")
    _ = warden.put("/floors/2", "")
    start(["DAMAGE=lost_room", "TURN=10s"])
    if is_restocked {
      expect warden.put("/floors/1/restock", every_second).status() == 200
    }

    others = List.filled_by(departures.size, at => {
      player = join("player{at}")
      wait(1s * departures[at].pause)
      (player, set_out(player, 12, if departures[at].descends { `{"do":"descend"}` } else { "" }))
    })

    kill()
    if was_down { wait(5m) }
    start(["TURN=3s"])
    if is_disk_slow { set_disk_fault(:slow(10ms)) }
    ann = join("ann")
    sent = set_out(ann, 54, `{"do":"flee"}`)
    expect worst_delay(ann, sent, 3s) <= 61s
    expect not was_rescued(ann, sent)

    wait(3m)
    for at, (player, theirs) in others {
      expect was_rescued(player, theirs) == departures[at].descends
    }
  })
}

test "the others go on if one party's journal can't take its next entry" with scenarios {
  sim.allow_panics(20)
  with_damage(() => {
    (ann, bo) = (join("ann"), join("bo"))
    (stuck, other) = (send_for_the_day(ann).text_at("id"), send_for_the_day(bo).text_at("id"))
    wait(11m)
    start(["DAMAGE=stray_entry"])

    wait(21m)
    expect get_journal(bo, other).int_at("entries.size") == 3
    expect get_journal(ann, stuck).text_at("entries.2.text").contains("Something is amiss")
  })
}

test "a rescued party keeps its map, and the next one sets out with it" with scenarios {
  sim.allow_panics(20)
  with_damage(() => {
    ann = join("ann")
    id = send_for_the_day(ann).text_at("id")
    wait(31m)
    rooms = mapped_rooms(ann)
    expect rooms.size == 4
    start(["DAMAGE=stray_entry"])

    wait(11m)
    expect get_journal(ann, id).contains("Something is amiss")
    expect mapped_rooms(ann) == rooms
    expect send_for_the_day(ann).status() == 201
    expect mapped_rooms(ann) == rooms
  })
}
