// Puts WARDEN_NAME and WARDEN_PASSWORD into force as the server starts. Nothing else may change a
// role or a password (see package.stet).
import error
import settings { Secret }
import unicode
import server/account { PasswordRules }
import server/config
import server/members { Member, PasswordHash }
import server/rules
import server/saved_state { Tx }
import server/store
import ./state { database, warden_role }
import ./trial_login

// server/members keeps its hashes to itself, so the next start compares its password with this one.
type Tenure = serving(password_hash: Text) | dismissed

// By player. A warden whom an earlier release added has no row until a start names a warden.
pub type Wardens { tenures: store.Table<Text, Tenure> = store.Table() }
pub Wardens is store.Tables { may edit }

pub fn Wardens.new() -> Wardens { Wardens {} }

// What the two settings ask for.
pub type Appointment { name: Text, password: Secret, password_hash: Text }

// Returns none if neither setting is given.
pub fn read_settings() -> Appointment? {
  if not settings.has("WARDEN_NAME") and not settings.has("WARDEN_PASSWORD") { return none }
  name = settings.text("WARDEN_NAME") else fail config.invalid("WARDEN_NAME", "it isn't set")
  if not account.is_visible_name(name) { fail bad_name() }

  password_hash = account.hash_env_password("WARDEN_PASSWORD", PasswordRules {})
  password = settings.secret("WARDEN_PASSWORD") else panic("it was just hashed")
  if caseless(password.expose()) == caseless(name) {
    fail config.invalid("WARDEN_PASSWORD", "it can't be the name that the warden logs in with")
  }

  Appointment { name: "{name}", password, password_hash }
}

fn caseless(text: Str) -> Text { unicode.fold_simple(unicode.nfc(text)) }

fn bad_name() -> error.Error { config.invalid("WARDEN_NAME", "that isn't a valid name") }

// Call this before serving, so that no account changes meanwhile. It saves all of the appointment
// or none of it, and nothing if that's in force already.
pub fn appoint(appointment: Appointment) {
  holder = database.members().any_by_name(appointment.name)  // as a login finds them
  if holder is some(member) and not is_warden(member) and not has_tenure(member) {
    fail config.invalid("WARDEN_NAME", "it belongs to a player who was never a warden")
  }

  keeps_tokens = holder is some(member) and is_warden(member) and has_password(member, appointment)
  password = members.hash_password(appointment.password.expose(), database)
  database.change(rules.no_caller(), (state, tx) => {
    tx.allow_when_full()
    id = holder?.id else add_account(edit tx, appointment.name, password)
    if not keeps_tokens {
      members.set_password(edit tx, id, password, members.allowed_by_app(), database)
      members.set_role(edit tx, id, warden_role, members.allowed_by_app(), database)
    }

    if not keeps_tokens or not state.wardens.tenures.has(id) {
      state.wardens.tenures.put(id, :serving(appointment.password_hash))
    }

    state.wardens.dismiss_all_but(edit tx, id)
  })
}

fn is_warden(member: Member) -> Bool { member.role >= warden_role }

fn has_tenure(member: Member) -> Bool { database.state().wardens.tenures.has(member.id) }

fn has_password(warden: Member, appointment: Appointment) -> Bool {
  if database.state().wardens.tenures.get(warden.id) is some(:serving(last)) {
    return account.hash_env_password_if_changed("WARDEN_PASSWORD", PasswordRules {}, last) is none
  }

  trial_login.succeeds(warden.name, appointment.password)
}

// Returns the new account's id.
fn add_account(edit tx: Tx, name: Str, password: PasswordHash) -> Text {
  added = members.add_account(edit tx, name, password, database) catch e {
    fail if e.server_kind() is :bad_name { bad_name() } else { e }
  }

  added.id
}

fn Wardens.dismiss_all_but(edit self, edit tx: Tx, id: Str) {
  for other in tx.members.list().items.filter(member => is_warden(member) and member.id != id) {
    members.set_role(edit tx, other.id, 0, members.allowed_by_app(), database)
    @tenures.put(other.id, :dismissed)
  }
}
