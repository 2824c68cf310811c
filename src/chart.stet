// What a party knows of the dungeon, and the routes through it. Nothing here can see the dungeon
// itself.
import server/store
import ./grid { deepest_floor, RoomId }

// Every room's number is below this.
const room_limit = 100 * (deepest_floor + 1)

// A room, as it was when the party last saw it. An exit may lead to a room that isn't known yet.
pub data Sketch {
  name: Text,
  open: List<RoomId>,
  locked: List<RoomId> = [],
  has_loot: Bool = false,
  is_hiding_place: Bool = false,
}

pub type Chart { pub readonly rooms: Map<RoomId, Sketch> = Map() }
pub Chart is store.Row, Equal

// The rooms to walk through, including the first and the last.
pub type Route = List<RoomId>

pub fn Chart.new() -> Chart { Chart {} }

pub fn Chart.knows(self, room: RoomId) -> Bool { @rooms.has(room) }

// Whether both rooms are known, and so is an open passage from one to the other.
pub fn Chart.joins(self, from: RoomId, to: RoomId) -> Bool {
  @rooms.has(to) and @rooms.get(from) is some(sketch) and sketch.open.has(to)
}

pub spec fn Chart.is_route(self, route: [RoomId], from: RoomId, to: RoomId) -> Bool {
  route.size > 0
    and route[0] == from
    and route[route.size - 1] == to
    and (every room in route { @rooms.has(room) })
    and (every i in 1..route.size { @joins(route[i - 1], route[i]) })
}

// No step of the route goes into one of these rooms.
pub spec fn keeps_out(route: [RoomId], shunned: [RoomId]) -> Bool {
  every i in 1..route.size { not shunned.has(route[i]) }
}

pub spec fn Chart.has_rooms_of(self, earlier: Chart) -> Bool {
  every room, _ in earlier.rooms { @rooms.has(room) }
}

// No room or passage of the earlier chart has been forgotten.
pub spec fn Chart.extends(self, earlier: Chart) -> Bool {
  every room, sketch in earlier.rooms {
    @rooms.has(room) and every exit in sketch.open { @rooms[room].open.has(exit) }
  }
}

pub proof fn route_is_kept(
  earlier: Chart,
  later: Chart,
  route: [RoomId],
  from: RoomId,
  to: RoomId,
) {
  require later.extends(earlier) and earlier.is_route(route, from, to)
  claim later.is_route(route, from, to)
}

// Notes what the party sees in a room.
pub fn Chart.record(edit self, room: RoomId, take seen: Sketch) {
  claim @extends(old self) and @knows(room)
  claim every exit in (old seen).open { @rooms[room].open.has(exit) }
  claim every other, _ in @rooms { other == room or (old self).knows(other) }

  // A door that's open on this side is open on the other.
  for exit in seen.open {
    invariant @extends(old self)

    if edit @rooms.get(exit) is some(beyond) {
      beyond.open.push_unique(room)
      beyond.locked.retain(door => door != room)
    }
  }

  if @rooms.get(room) is some(earlier) {
    seen.open += earlier.open.filter(exit => not seen.open.has(exit))
  }

  @rooms[room] = seen
}

// Returns a shortest route to each known room that can be reached without entering a shunned one.
// The nearest rooms come first.
pub fn Chart.routes_from(self, start: RoomId, shunned: [RoomId]) -> Map<RoomId, Route> {
  require @knows(start)
  claim every room, route in result { @is_route(route, start, room) }
  claim every _, route in result { keeps_out(route, shunned) }

  // Together these mean that no route is missed, and none is longer than it has to be.
  claim result.has(start) and result[start].size == 1
  claim every room, _ in result { @is_settled(result, room, shunned) }

  var routes = Map<RoomId, Route>(), frontier: List<RoomId> = [start]
  routes[start] = [start]
  spec var length = 1
  while not frontier.is_empty() {
    invariant routes.has(start) and routes[start].size == 1
    invariant every room, route in routes { @is_route(route, start, room) and route.size <= length }
    invariant every _, route in routes { keeps_out(route, shunned) }
    invariant every room in frontier { routes.has(room) and routes[room].size == length }
    invariant every room, _ in routes { frontier.has(room) or @is_settled(routes, room, shunned) }
    decreases (max(room_limit - routes.size, 0), frontier.size)

    spec found_before = routes.size
    var reached = List<RoomId>()
    for done, room in frontier {
      invariant routes.size == found_before + reached.size
      invariant routes.has(start) and routes[start].size == 1
      invariant every other, route in routes {
        @is_route(route, start, other) and route.size <= length + 1
      }

      invariant every _, route in routes { keeps_out(route, shunned) }
      invariant every other in frontier { routes.has(other) and routes[other].size == length }
      invariant every other in reached { routes.has(other) and routes[other].size == length + 1 }
      invariant every other, _ in routes {
        frontier[done..].has(other) or reached.has(other) or @is_settled(routes, other, shunned)
      }

      reached += @branch_out(edit routes, start, room, shunned)
    }

    proof pigeonhole_in_range(routes.keys(), room => Int(room), 0, room_limit)
    frontier = reached
    spec length += 1
  }

  routes
}

// Extends the route to `room` into each neighbor that has none yet, and returns those neighbors.
fn Chart.branch_out(
  self,
  edit routes: Map<RoomId, Route>,
  start: RoomId,
  room: RoomId,
  shunned: [RoomId],
) -> List<RoomId> {
  proved require routes.has(room)
    and every other, route in routes { @is_route(route, start, other) }
  proved require every _, route in routes { keeps_out(route, shunned) }
  claim every other, route in routes { @is_route(route, start, other) }
  claim every _, route in routes { keeps_out(route, shunned) }
  claim every other, route in old routes { routes.has(other) and routes[other].size == route.size }
  claim every other, _ in routes { (old routes).has(other) or result.has(other) }
  claim routes.size == (old routes).size + result.size
  claim every next in result {
    routes.has(next) and routes[next].size == (old routes)[room].size + 1
  }

  claim every next in @rooms[room].open { routes.has(next) or not @may_enter(next, shunned) }

  route = copy routes[room]
  var added = List<RoomId>()
  for next in @rooms[room].open {
    if @may_enter(next, shunned) and not routes.has(next) {
      routes[next] = route + [next]
      added.push(next)
    }
  }

  added
}

fn Chart.may_enter(self, room: RoomId, shunned: [RoomId]) -> Bool {
  @rooms.has(room) and not shunned.has(room)
}

// Going on from this room wouldn't give a new route or a shorter one.
spec fn Chart.is_settled(
  self,
  routes: Map<RoomId, Route>,
  room: RoomId,
  shunned: [RoomId],
) -> Bool {
  routes.has(room) and @rooms.has(room) and every next in @rooms[room].open {
    if @may_enter(next, shunned) {
      routes.has(next) and routes[next].size <= routes[room].size + 1
    }
  }
}

pub fn Chart.shortest_route(self, from: RoomId, to: RoomId, shunned: [RoomId] = []) -> Route? {
  require @knows(from)
  claim if result is some(route) { @is_route(route, from, to) and keeps_out(route, shunned) }
  claim every other: List<RoomId> {
    if @is_route(other, from, to) and keeps_out(other, shunned) {
      result is some(route) and route.size <= other.size
    }
  }

  routes = @routes_from(from, shunned)
  prove every other: List<RoomId> {
    if @is_route(other, from, to) and keeps_out(other, shunned) {
      routes.has(to) and routes[to].size <= other.size
    }
  } by {
    none_is_shorter(self, routes, other, from, to, shunned)
  }

  routes.get(to)
}

proof fn none_is_shorter(
  chart: Chart,
  routes: Map<RoomId, Route>,
  other: [RoomId],
  from: RoomId,
  to: RoomId,
  shunned: [RoomId],
) {
  require routes.has(from) and routes[from].size == 1
  require every room, _ in routes { chart.is_settled(routes, room, shunned) }
  require chart.is_route(other, from, to) and keeps_out(other, shunned)
  claim routes.has(to) and routes[to].size <= other.size

  prove every i in 0..other.size { routes.has(other[i]) and routes[other[i]].size <= i + 1 }
}
