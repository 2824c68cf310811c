import server/saved_state
import ./expeditions { Pace }
import ./heroes { Bag, Hero }

fn send_down(edit state: State, player: Str, at: Moment) -> Text {
  var tx = saved_state.fake_tx(player, at)
  four: List<Hero> = [:brakka, :osric, :gorm, :wren]
  bags = four.map(adventurer => Bag { adventurer, torches: 10 })
  expeditions.depart(edit state, edit tx, player, bags, [], Pace { turn_length: 10m })
}

// Something that could be wrong with the rows that a party's turn reads.
type Damage =
  | no_record
  | no_journal
  | no_rooms
  | entry_numbered(Int)
  | turn_count(Int)
  | members(List<heroes.Member>)

test "a party can be brought home whatever is wrong with its rows" (damages: List<Damage>) {
  var state = State {}
  dawn = Moment.epoch()
  state.found(7, dawn)
  id = send_down(edit state, "ann", dawn)
  schedule.play_turn(edit state, "ann")
  _ = send_down(edit state, "bo", dawn + 15m)

  entry = state.journals.all().values()[0]
  for damage in damages {
    match damage {
      :no_record => state.expeditions.remove(("ann", id))
      :no_journal => state.journals.clear()
      :no_rooms => state.dungeon.rooms.clear()
      :entry_numbered(number) => state.journals.put(("ann", id, number), entry)
      :turn_count(turns) => _ = state.outings.update("ann", outing => { outing.turns = turns })
      :members(members) =>
        _ = state.outings.update("ann", outing => { outing.party.members = members })
    }
  }

  before = copy state
  bring_home(edit state, "ann")
  var tx = saved_state.fake_tx("", dawn + 1h)
  saved_state.run_rules(before, state, edit tx)
  expect tx.broken_rule is none
  expect schedule.next_turn(state) is some(("bo", _))
  expect state.expeditions.get(("ann", id))?.status == :home or damages.has(:no_record)
  expect state.journals.all().values().count(each => each.text.contains("Something is amiss")) == 1
}
