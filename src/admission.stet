// Who gets a connection, for how long, and how it ends. Its requests are answered in talk.stet.
import net
import server/listener
import server/rate
import server/slots
import ./access { Caller, Staff }
import ./requests
import ./talk

// A connection is allowed for as holding its longest line, and three times as much for what's made
// from it, such as a rating and its text. The listener gives half of the memory limit to
// connections, so this also sets their room at two for each MB, which README.md promises.
const memory_per_connection = 4 * requests.max_line_size

pub const options: listener.Options = listener.Options {
  idle_timeout: 5m,
  request_read_timeout: 2m,
  shutdown_timeout: 4s,
  memory_per_connection,
}

// The listener closes a lingering connection after `close_wait` of silence, or after four times
// that in all. See listener.Options.close_wait.
const longest_lingering = 4 * options.close_wait

pub fn handle_connection(edit connection: listener.Connection, staff: Staff) {
  if sign_in(edit connection, staff) is some(caller) {
    // The name's place is freed however this ends, even if the task is stopped for lack of memory.
    served = slots.try_run(places_for_each_name(), caller.name, () => {
      connection.send("OK {caller.name}\n")
      talk.answer_requests(edit connection, caller, staff.token_codes)
    })

    if served is none { connection.send("ERR try_again\n") }
  }

  connection.flush()
  limit_lingering(connection.socket)
}

// Reads the connection's first line. Unless it has a valid token, refuses it and returns none.
fn sign_in(edit connection: listener.Connection, staff: Staff) -> Caller? {
  connection.mark_idle()
  line = connection.read_line(requests.max_sign_in_size)
  token = requests.parse_sign_in(line) else {
    connection.send("ERR sign_in_first\n")
    return none
  }

  match staff.sign_in(connection.socket, token) {
    :valid(caller) => return caller
    :invalid => connection.send("ERR bad_token\n")
    :try_later => connection.send("ERR try_again\n")
  }

  none
}

// One name gets at most half of the room, so that the others can still sign in.
fn places_for_each_name() -> slots.Limit {
  slots.Limit { name: "sign-ins", max_per_key: max(room_for_connections() / 2, 1) }
}

fn room_for_connections() -> Int { options.effective_max_connections() }

// The listener calls this whenever a connection ends, unless handle_connection returned normally.
pub fn send_goodbye(socket: net.Conn, reason: listener.EndReason) {
  match reason {
    :too_long => {
      _ = Net.write(socket, "ERR line_too_long\n")
      limit_lingering(socket)
    }
    :full | :draining | :idle | :stopped(_) | :closed | :aborted => {}
  }
}

// After the last reply, the listener goes on reading while the client sends, so that the reply
// isn't lost in a reset. That holds a slot, which no name is charged for. So only an eighth of the
// slots can be used in that way, and any further connection is closed at once.
fn limit_lingering(socket: net.Conn) {
  lingering = rate.Rate { name: "lingering", n: room_for_connections() / 8, per: longest_lingering }
  if not rate.spend(lingering, "all", 1) {
    Net.shutdown(socket)
    Net.close(socket)
  }
}
