// The routes for the dungeon's floors.
import error
import json { Json }
import server/http { Request, Response, SignedIn, Staff }
import server/verbs { Verbs }
import ./grid { Floor, floor_of }
import ./restock { Interval, Restock }
import ./schedule
import ./state { database, State }

pub fn add_routes(edit router: http.Router<Text>) {
  router.read("GET /floors", list)
  router.write("PUT /floors/:floor", open)
  router.write("PUT /floors/:floor/restock", start_restocking)
  router.write("DELETE /floors/:floor/restock", stop_restocking)
}

// `treasures_left` tells the warden when a floor has been picked clean.
data FloorView is Json { floor: Int, opened_at: Moment, treasures_left: Int, restock: RestockView? }
data RestockView is Json { every_seconds: Int, next_at: Moment }
data FloorList is Json { floors: List<FloorView> }

fn floor_list(state: State) -> FloorList {
  lying = state.dungeon.treasures.all_by(it => it.room).values()
  floors = state.dungeon.floors.all().to_list().map(((floor, opened_at)) => {
    treasures_left =
      lying.count(found => found.place is :lying_in(room) and floor_of(room) == floor)
    scheduled = state.restocks.get(Floor(floor))
      .map(it => RestockView { every_seconds: it.every_seconds, next_at: it.next_at })
    FloorView { floor, opened_at, treasures_left, restock: scheduled }
  })

  FloorList { floors }
}

fn list(_: SignedIn<Text>, request: Request) -> FloorList { database.read(request, floor_list) }

// The warden names the floor, so a request that's sent twice doesn't open two.
fn open(warden: Staff<Text>, request: Request, floor: Floor) -> Response {
  database.write(request, warden, (state, tx) => {
    next = state.dungeon.open_floors() + 1
    if floor > next {
      fail error.conflict("the floor above is still sealed", code: "too_deep")
    }

    if floor == next { state.dungeon.open_floor(floor, tx.now) }
    http.json_of(200, floor_list(state))
  })
}

data RestockRequest is Json { from: Moment, every_seconds: Interval }

fn start_restocking(
  warden: Staff<Text>,
  request: Request,
  floor: Floor,
  wanted: RestockRequest,
) -> Response {
  database.write(request, warden, (state, tx) => {
    check_schedule_may_change(state, floor, tx.now)
    from_the_start = Restock { every_seconds: wanted.every_seconds, next_at: wanted.from }
    state.restocks.put(floor, from_the_start.after(tx.now))
    schedule.cue_next(edit state)
    http.json_of(200, floor_list(state))
  })
}

fn stop_restocking(warden: Staff<Text>, request: Request, floor: Floor) -> Response {
  database.write(request, warden, (state, tx) => {
    check_schedule_may_change(state, floor, tx.now)
    state.restocks.remove(floor)
    schedule.cue_next(edit state)
    http.json_of(200, floor_list(state))
  })
}

fn check_schedule_may_change(state: State, floor: Floor, now: Moment) {
  if not state.dungeon.floors.has(floor) {
    fail error.conflict("that floor is still sealed", code: "sealed")
  }

  if restock.is_due(state.restocks, floor, now) {
    fail error.conflict("a restock is due and not yet made, so try again", code: "restock_due")
  }
}
