// Handles one connection: it reads each line, runs it, and sends the reply.
import net
import tasks
import server/auth_throttle
import server/config
import server/listener
import ./access { Role }
import ./memory
import ./places { Holder }
import ./protocol
import ./rejection { Rejection, reject }
import ./replies { Reply }
import ./session { Session, Visit }

const max_line_size = 4_096
const max_silence = 15m

pub const options: listener.Options = listener.Options {
  idle_timeout: 30s,  // until the client has signed in
  request_read_timeout: 30s,
  shutdown_timeout: 4s,
  files_per_connection: 0,
  memory_per_connection: memory.per_connection,
}

pub fn handle_connection(edit connection: listener.Connection, tokens: config.Tokens) {
  role = sign_in(edit connection, tokens) catch Rejection(rejection) {
    return connection.send("{rejection.line()}\n")
  }

  connection.send("OK {role.name}\n")

  visit = Visit()
  var session = Session.idle
  loop {
    connection.flush()      // The last reply mustn't wait for a request that has already arrived.
    connection.mark_idle()  // A shutdown doesn't wait for a connection that is between requests.
    line = read_request(edit connection, edit session)
    reply = answer(edit connection, edit session, role, visit.holder, line) catch e {
      match e {
        listener.EndReason(reason) => fail reason
        Rejection(rejection) => {
          // The client may be speaking another protocol, so its later lines mustn't run.
          if rejection.reason is :unknown { return connection.send("{rejection.line()}\n") }
          :text(rejection.line())
        }
        memory.SaveFailure(failure) => {
          Log.line("can't save a change: {failure}")
          if failure.may_be_saved { return connection.send("ERR unsure\n") }
          :text("ERR unavailable")
        }
      }
    }

    reply.send(piece => connection.send(piece))
  }
}

// A cart expires on time, whether or not its client sends anything.
fn read_request(edit connection: listener.Connection, edit session: Session) -> List<u8> {
  silence_end = Clock.monotonic() + max_silence
  while session is :shopping(cart) {
    if has_input_within(edit connection, cart.end() - Clock.monotonic()) { break }
    session.expire_cart(Clock.monotonic())
  }

  connection.idle_timeout = silence_end - Clock.monotonic()
  line = connection.read_line(max_line_size)
  session.expire_cart(Clock.monotonic())
  line
}

// A read that times out would end the connection, and this wait doesn't. The listener only offers
// it together with a wait for something else, so that's given a condition which never comes true.
fn has_input_within(edit connection: listener.Connection, timeout: Duration) -> Bool {
  connection.wait_for_input_or(never_woken, timeout, () => false) is :input
}

const never_woken = tasks.Notify.new()

fn answer(
  edit connection: listener.Connection,
  edit session: Session,
  role: Role,
  holder: Holder,
  line: [u8],
) -> Reply {
  // A request that's refused, for want of memory or for any other reason, keeps its session.
  claim if fails { identical(session, old session) }

  request = protocol.parse(line)
  memory.wait_for_room_to_run(edit connection, request)
  session.run(role, holder, request)
}

// The first line has to be AUTH and a token.
fn sign_in(edit connection: listener.Connection, tokens: config.Tokens) -> Role {
  // Only a right token signs in, and it gets the role that it was given to.
  claim if succeeds {
    any auth_throttle.verify_token_text(_, _, _) returned :valid(name) { result.name == name }
  }

  connection.mark_idle()
  line = connection.read_line(max_line_size).utf8() else reject(:denied)
  token = line.strip_prefix("AUTH ") else reject(:denied)
  match auth_throttle.verify_token_text(connection.socket, token, tokens) {
    :valid(name) => Role.from_name(name) else panic("the names were checked at startup")
    // The library doesn't count a long token as a try, so that a right one is never locked out.
    :invalid if token.size >= 16 and not spend_try(connection.socket) => reject(:unavailable)
    :invalid => reject(:denied)
    :try_later => reject(:unavailable)
  }
}

// Counts a wrong try against the client's address. Returns false if it had none left.
fn spend_try(socket: net.Conn) -> Bool {
  auth_throttle.attempt<Role>(auth_throttle.from_conn(socket), () => none) is :invalid
}

pub fn send_goodbye(socket: net.Conn, reason: listener.EndReason) {
  match reason {
    :full => _ = Net.write(socket, "ERR unavailable\n")
    :too_long => _ = Net.write(socket, "ERR too_long\n")
    :draining | :idle | :stopped(_) | :closed | :aborted => {}
  }
}
