// Proves that a map gives away nothing of another player's. Nothing calls this code.
import ./chart { Chart }
import ./company_routes { drawn_map, map_view }
import ./dungeon { Dungeon }
import ./expeditions { Outing }
import ./grid { Floor }
import ./state { State }

// Whatever another player has mapped, and wherever their party is, the viewer's maps are the same.
pub fn others_change_no_map(
  edit state: State,
  viewer: Str,
  floor: Floor,
  other: Str,
  their_chart: Chart?,
  their_outing: Outing?,
) -> ProofOnly<Bool> fails nothing {
  claim result

  if other == viewer { return proof_only(true) }
  before = (map_view(state, viewer), drawn_map(state, viewer, floor))
  if their_chart is some(chart) {
    state.charts.put(other, chart)
  } else {
    state.charts.remove(other)
  }

  if their_outing is some(outing) {
    state.outings.put(other, outing)
  } else {
    state.outings.remove(other)
  }

  after = (map_view(state, viewer), drawn_map(state, viewer, floor))
  proof_only(identical(before, after))
}

// Nor does a map show what others have done to the dungeon, until the viewer's own party sees it.
pub fn the_dungeon_changes_no_map(
  edit state: State,
  viewer: Str,
  floor: Floor,
  take changed: Dungeon,
) -> ProofOnly<Bool> fails nothing {
  claim result

  before = (map_view(state, viewer), drawn_map(state, viewer, floor))
  state.dungeon = changed
  after = (map_view(state, viewer), drawn_map(state, viewer, floor))
  proof_only(identical(before, after))
}
