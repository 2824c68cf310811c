// Starts the server. README.md describes the game and its settings, and NOTES.md lists the rules
// that must always hold.

import cores
import settings
import system
import server/auth
import server/config
import server/http
import server/members
import server/rules
import server/saved_state
import ./accounts
import ./company_routes
import ./expedition_routes
import ./expeditions { Pace }
import ./floor_routes
import ./privacy
import ./rescue
import ./schedule
import ./state { database, warden_role }
import ./warden

fn add_routes(edit router: http.Router<Text>) {
  accounts.add_routes(edit router)
  company_routes.add_routes(edit router)
  expedition_routes.add_routes(edit router)
  floor_routes.add_routes(edit router)
  schedule.run_in_background(edit router)
  rescue.run_in_background(edit router)
  router.health("/healthz", () => true)
}

fn sign_in(request: http.SignInRequest) -> auth.SignIn<Text> {
  members.identify_caller(request, database.members())
}

// Makes the dungeon if this is the server's first start, and sets the cue at every start.
fn prepare_game(seed: Int?) {
  saved_seed = database.change(rules.no_caller(), (state, tx) => {
    if state.dungeon.open_floors() == 0 { state.found(seed else Random.below(1 << 53), tx.now) }

    // `State.rules` refuses any change that leaves the cue wrong, and is only proved to keep a
    // right one right. So the first change has to set it, whatever an earlier release saved.
    schedule.cue_next(edit state)
    state.dungeon.seed
  })

  if seed is some(wanted) and wanted != saved_seed {
    fail settings.invalid("SEED", "the saved dungeon was made from another seed")
  }
}

// At ten minutes a turn, 50 torches last a working day.
fn read_pace() -> Pace {
  turn_length = settings.duration("TURN") else 10m
  if not (1ms <= turn_length <= 24h) { fail settings.invalid("TURN", "it must be from 1ms to 24h") }
  Pace { turn_length }
}

fn main() {
  system.private_file_modes()  // so that this machine's other users can't read what it saves
  host = settings.host("HOST") else "127.0.0.1"
  port = settings.port("PORT") else 8080
  seed = settings.int("SEED", min: 0)
  pace = read_pace()
  appointment = warden.read_settings()
  http_config = http.Config {
    max_body: 65_536,
    staff_role: warden_role,
    logged_params: ["id", "floor"],
  }

  // Check the settings first, since opening the data may upgrade it, and that can't be undone.
  http_config.validate(host)
  with saved_state.Store = database.open(), settings.Given = settings.give(pace) {
    prepare_game(seed)
    if appointment is some(given) { warden.appoint(given) }
    cores.each(config.core_count(port), _ => {
      http.serve(
        host,
        port,
        http_config,
        sign_in,
        http.coded_errors,
        add_routes,
        store: database.upkeep(),
      )
    })
  }
}
