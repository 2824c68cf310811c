// The routes for the dungeon's floors.
import error
import json { Json }
import server/http { Request, Response, SignedIn, Staff }
import server/verbs { Verbs }
import ./grid { Floor, floor_of }
import ./state { database, State }

pub fn add_routes(edit router: http.Router<Text>) {
  router.read("GET /floors", list)
  router.write("PUT /floors/:floor", open)
}

// `treasures_left` tells the warden when a floor has been picked clean.
data FloorView is Json { floor: Int, opened_at: Moment, treasures_left: Int }
data FloorList is Json { floors: List<FloorView> }

fn floor_list(state: State) -> FloorList {
  lying = state.dungeon.treasures.all_by(it => it.room).values()
  floors = state.dungeon.floors.all().to_list().map(((floor, opened_at)) => {
    treasures_left =
      lying.count(found => found.place is :lying_in(room) and floor_of(room) == floor)
    FloorView { floor, opened_at, treasures_left }
  })

  FloorList { floors }
}

fn list(_: SignedIn<Text>, request: Request) -> FloorList { database.read(request, floor_list) }

// The warden names the floor, so a request that's sent twice doesn't open two.
fn open(warden: Staff<Text>, request: Request, floor: Floor) -> Response {
  database.write(request, warden, (state, tx) => {
    next = state.dungeon.open_floors() + 1
    if floor > next {
      fail error.conflict("the floor above is still sealed", code: "too_deep")
    }

    if floor == next { state.open_floor(floor, tx.now) }
    http.json_of(200, floor_list(state))
  })
}
