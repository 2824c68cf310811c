// Finds out whether a password is an account's, for a warden whom an earlier release added.
// server/members only tests a password for a request, and the real server mustn't take one before
// the answer is known. So this sends one to a server of its own, which lasts just that long. The
// request is empty, and so is its reply.
import error
import net
import settings { Secret }
import tasks
import server/account { Password }
import server/auth
import server/http { Anyone, NoLimit, Request }
import server/members { Login }
import server/verbs { Verbs }
import ./state { database }

shared port Trial = Verdict { set, get }

type Verdict { is_right: Bool? = none }

fn Verdict.set(edit self, is_right: Bool) { @is_right = is_right }
fn Verdict.get(self) -> Bool? { @is_right }

const trial_over = tasks.Notify.new()

// Fails if it can't tell.
pub fn succeeds(name: Str, password: Secret) -> Bool {
  login = Login(name, Password(password.expose()))
  config = http.Config { quiet: true, audit_public_writes: false }
  with Trial = Verdict {} {
    tasks.cancel_on_wake(trial_over, () => {
      http.serve(
        "127.0.0.1",
        0,
        config,
        auth.no_sign_in,
        store: database.upkeep(),
        routes: router => add_trial(edit router, login),
      )
    })

    Trial.get() else fail error.other("WARDEN_PASSWORD couldn't be compared with the saved one")
  }
}

fn add_trial(edit router: http.Router<()>, login: Login) {
  router.write(
    "POST /",
    (_: Anyone<NoLimit>, request: Request) => Trial.set(is_right(request, login)),
  )
  router.on_ready(port => {
    tasks.limit_waits(60s, () => send_request(port)) catch e { Log.line("{e}") }
    trial_over.wake_all()
  })
}

// A right password is turned away too, since a new session could push out an old one.
fn is_right(request: Request, login: Login) -> Bool {
  response = members.log_in(request, login, database, (_, _) => http.empty(409)) catch e {
    if e.status == 401 { return false }
    fail e
  }

  response.status == 409
}

// Returns once the reply begins.
fn send_request(port: Int) {
  connection = net.connect("127.0.0.1", net.Port.of(port) else panic("the server listens there"))
  connection.add("POST / HTTP/1.1\r\nhost: localhost\r\ncontent-length: 0\r\n\r\n")
  _ = connection.next()
}
