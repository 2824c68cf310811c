import ./fixtures { dawn, new_state, send_down }

test "a player has at most 2,000 expeditions" {
  var state = new_state(), tx = saved_state.fake_tx("ann", dawn)
  id = send_down(edit state, "ann")
  record = state.expeditions.get(("ann", id)) else panic("it was just added")
  for number in 2..2_000 { state.expeditions.insert(("ann", "{number}"), record) }

  state.outings.clear()
  send_down(edit state, "ann", at: dawn + 6h)
  state.outings.clear()
  expect depart(edit state, edit tx, "ann", record.bags, [], Pace {
    turn_length: 10m,
  }) fails error.Error { status: 409, .. }
}
