import ./fixtures { dawn, keeps_the_rules, new_state, send_down }
import ./heroes

// Something that could be wrong with the rows that a party's turn reads.
type Damage =
  | no_record
  | no_journal
  | no_rooms
  | entry_numbered(Int)
  | turn_count(Int)
  | members(List<heroes.Member>)

test "a party can be brought home whatever is wrong with its rows" (damages: List<Damage>) {
  var state = new_state()
  id = send_down(edit state, "ann")
  schedule.play_turn(edit state, "ann")
  send_down(edit state, "bo", at: dawn + 15m)

  entry = state.journals.all().values()[0]
  for damage in damages {
    match damage {
      :no_record => state.expeditions.remove(("ann", id))
      :no_journal => state.journals.clear()
      :no_rooms => state.dungeon.rooms.clear()
      :entry_numbered(number) => state.journals.put(("ann", id, number), entry)
      :turn_count(turns) => _ = state.outings.update("ann", outing => { outing.turns = turns })
      :members(members) =>
        _ = state.outings.update("ann", outing => { outing.party.members = members })
    }
  }

  before = copy state
  bring_home(edit state, "ann")
  expect keeps_the_rules(before, state, dawn + 1h)
  expect schedule.next_turn(state) is some(("bo", _))
  expect state.expeditions.get(("ann", id))?.status == :home or damages.has(:no_record)
  expect state.journals.all().values().count(each => each.text.contains("Something is amiss")) == 1
}
