// Where a party is, what it knows, and how many torches it has. Every turn burns one torch. Only
// this module can move a party or use up its torches, so no other can strand it.
import server/store
import ./chart { Chart, keeps_out, Route, route_is_kept, Sketch }
import ./grid { camp, RoomId }

pub type Trek {
  pub readonly chart: Chart,
  pub readonly here: RoomId,
  pub readonly way_home: Route,
  pub readonly torches: Size,
}
  // The party knows a way home, and has a torch for each step of it.
  claim @chart.is_route(@way_home, @here, camp)
  claim @torches >= @way_home.size - 1

pub Trek is store.Row, Equal

// Whatever changes the chart or moves the party claims this, so it never turns back too soon.
spec fn Trek.has_shortest_way(self) -> Bool {
  every other: List<RoomId> {
    if @chart.is_route(other, @here, camp) { @way_home.size <= other.size }
  }
}

pub fn Trek.set_out(take chart: Chart, camp_sketch: Sketch, torches: Size) -> Trek {
  claim result.here == camp and result.torches == torches and result.has_shortest_way()

  chart.record(camp, camp_sketch)
  Trek { chart, here: camp, way_home: [camp], torches }
}

// The torches that the way home doesn't need.
pub fn Trek.spare_torches(self) -> Size { @torches - (@way_home.size - 1) }

// One more step takes a torch to go and a torch to come back.
pub fn Trek.must_turn_back(self) -> Bool { @spare_torches() < 2 }

// Whether this is a known way home, and the party has a torch for each step of it.
pub spec fn Trek.gets_home_by(self, route: [RoomId]) -> Bool {
  @chart.is_route(route, @here, camp) and route.size - 1 <= @torches
}

pub spec fn Trek.is_next_on_a_way_home(self, room: RoomId) -> Bool {
  any route: List<RoomId> { @gets_home_by(route) and route.size > 1 and route[1] == room }
}

// Whether this is a known way home that stays out of all these rooms.
pub spec fn Trek.is_way_around(self, route: [RoomId], shunned: [RoomId]) -> Bool {
  @chart.is_route(route, @here, camp) and keeps_out(route, shunned)
}

pub spec fn Trek.knows_a_way_around(self, shunned: [RoomId]) -> Bool {
  any route: List<RoomId> { @is_way_around(route, shunned) }
}

pub spec fn Trek.can_go_around(self, shunned: [RoomId]) -> Bool {
  any route: List<RoomId> {
    @is_way_around(route, shunned) and route.size - 1 <= @torches
  }
}

// It needs every torch, either for its way home or for the shortest way around these rooms.
pub spec fn Trek.has_none_to_leave(self, shunned: [RoomId]) -> Bool {
  @torches <= @way_home.size - 1
    or (@knows_a_way_around(shunned) and @needs_all_to_go_around(shunned, @torches))
}

pub spec fn Trek.needs_all_to_go_around(self, shunned: [RoomId], torches: Int) -> Bool {
  every route: List<RoomId> {
    if @is_way_around(route, shunned) { torches <= route.size - 1 }
  }
}

// A party that stays where it is and forgets nothing still knows each way around.
pub proof fn ways_around_are_kept(earlier: Trek, later: Trek, shunned: [RoomId]) {
  require later.here == earlier.here and later.chart.extends(earlier.chart)
  claim if earlier.knows_a_way_around(shunned) { later.knows_a_way_around(shunned) }
  claim if earlier.can_go_around(shunned) and later.torches == earlier.torches {
    later.can_go_around(shunned)
  }

  claim if later.needs_all_to_go_around(shunned, later.torches) {
    earlier.needs_all_to_go_around(shunned, later.torches)
  }

  prove every route: List<RoomId> {
    if earlier.is_way_around(route, shunned) { later.is_way_around(route, shunned) }
  } by {
    route_is_kept(earlier.chart, later.chart, route, earlier.here, camp)
  }
}

// Returns the shortest way home that keeps out of these rooms, as far as the torches allow. If it
// has to choose between two, it keeps out of the earlier.
pub fn Trek.way_home_around(self, shunned: [RoomId]) -> Route {
  claim @gets_home_by(result)
  claim if not shunned.any(room => @way_home.has(room)) { result == @way_home }

  var route = copy @way_home, avoided = List<RoomId>()
  for room in shunned {
    avoided.push(room)
    if not route.has(room) { continue }
    if @chart.routes_from(@here, avoided).get(camp) is some(detour)
        and detour.size - 1 <= @torches {
      route = detour
    } else {
      _ = avoided.pop()
    }
  }

  route
}

// Steps into a neighboring room, which looks like `seen`.
pub fn Trek.walk(edit self, to: RoomId, seen: Sketch) {
  require seen.open.has(@here)
  proved require @is_next_on_a_way_home(to) or not @must_turn_back()
  claim @here == to and @torches == old @torches - 1 and @has_shortest_way()

  var chart = copy @chart
  chart.record(to, seen)
  proof route_is_kept(@chart, chart, @way_home, @here, camp)
  prove chart.is_route([to] + @way_home, to, camp)
  way_home = plot_way_home(chart, to)
  prove every route: List<RoomId> {
    if @gets_home_by(route) and route.size > 1 and route[1] == to { way_home.size < route.size }
  } by {
    // The rest of that way is still on the chart, so the new shortest way is no longer than it.
    route_is_kept(@chart, chart, route, @here, camp)
    prove chart.is_route(route[1..], to, camp)
  }

  self = Trek { way_home, chart, here: to, torches: @torches - 1 }
}

// Spends a turn without going anywhere.
pub fn Trek.linger(edit self) {
  proved require not @must_turn_back()
  claim @here == old @here and @torches == old @torches - 1

  @torches -= 1
}

// Notes what the party sees of this room, or of the next one through its doorway.
pub fn Trek.look_at(edit self, room: RoomId, seen: Sketch) {
  claim @here == old @here and @torches == old @torches and @way_home.size <= (old @way_home).size
  claim @has_shortest_way()
  claim @chart.extends(old @chart)

  var chart = copy @chart
  chart.record(room, seen)
  proof route_is_kept(@chart, chart, @way_home, @here, camp)
  self = Trek { way_home: plot_way_home(chart, @here), chart, here: @here, torches: @torches }
}

pub fn Trek.gain_torches(edit self, count: Size) { @torches += count }

// Gives up half of the spare torches, and returns how many that is.
pub fn Trek.shed_torches(edit self) -> Size {
  claim @torches + result == old @torches

  shed = @spare_torches() / 2
  @torches -= shed
  shed
}

// Gives up this many torches, or as many as it can without touching those that the shortest way
// home around these rooms needs. If it knows no such way, it only keeps those for `way_home`.
// Returns how many it gave up. `planner.places_to_leave_torches` only sends a party where that will
// be one or more, so change the two together.
pub fn Trek.put_down_torches(edit self, wanted: Size, shunned: [RoomId]) -> Size {
  claim @torches + result == old @torches
  claim result == wanted or (result < wanted and @has_none_to_leave(shunned))
  claim if @knows_a_way_around(shunned) { @can_go_around(shunned) }

  var spare = @spare_torches()
  if @chart.shortest_route(@here, camp, shunned) is some(detour) {
    spare = min(spare, @torches - (detour.size - 1))
  }

  count = min(wanted, spare)
  @torches -= count
  count
}

fn plot_way_home(chart: Chart, from: RoomId) -> Route {
  chart.shortest_route(from, camp) else panic("a chart never forgets a way that it had")
}
