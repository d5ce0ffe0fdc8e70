// Handles one connection. A reply only tells of what's safely on disk.
import error
import net
import server/listener
import server/state_machine
import ./access { Caller, Staff }
import ./replies
import ./requests { Rejection }
import ./state { Command, Engine, Query, Receipt, Refusal }

const max_sign_in_size = 1 << 10
const max_line_size = 64 << 10  // A rating of a few thousand points fits.

pub const options: listener.Options = listener.Options {
  idle_timeout: 5m,
  request_read_timeout: 2m,
  shutdown_timeout: 4s,
  memory_per_connection: 4 * max_line_size,
}

pub fn handle_connection(edit connection: listener.Connection, staff: Staff) {
  caller = sign_in(edit connection, staff) else return
  loop {
    connection.mark_idle()  // A shutdown doesn't wait for a connection that is between requests.
    line = connection.read_line(max_line_size)
    respond(edit connection, caller, line) catch e {
      match e {
        Rejection(reason) => {
          connection.send("ERR {reason.name}\n")

          // The client may be speaking another protocol, so its later lines mustn't be run.
          if reason is :unknown_command { return }
        }
        error.Error(failure) => {
          Log.line("can't carry out a request: {failure}")
          connection.send("ERR try_again\n")
        }
        listener.EndReason(reason) => fail reason
      }
    }
  }
}

// Reads the connection's first line and replies to it. Returns none unless it has a valid token.
fn sign_in(edit connection: listener.Connection, staff: Staff) -> Caller? {
  connection.mark_idle()
  line = connection.read_line(max_sign_in_size)
  token = requests.parse_sign_in(line) else {
    connection.send("ERR sign_in_first\n")
    return none
  }

  match staff.sign_in(connection.socket, token) {
    :valid(caller) => {
      connection.send("OK {caller.name}\n")
      return caller
    }
    :invalid => connection.send("ERR bad_token\n")
    :try_later => connection.send("ERR try_again\n")
  }

  none
}

fn respond(edit connection: listener.Connection, caller: Caller, line: [u8]) {
  // **Access.** Outside the office, a caller can only file, and can't read.
  claim before execute(command) { caller.is_office or command is :file(_, _) }
  claim if not caller.is_office { state_machine.look_up never called }

  request = requests.parse(caller.name, line)
  if not caller.is_office and request is not :command(:file(_, _)) { fail Rejection.office_only }
  match request {
    :command(command) => {
      connection.send(replies.receipt_line(execute(command)))
      connection.flush()  // Otherwise it's held back while a later request waits for the disk.
    }
    :list(query) => send_listing(edit connection, query)
  }
}

fn execute(command: Command) -> Receipt {
  state_machine.execute(Engine, command) catch Refusal(_) { panic("no command is refused") }
}

// Sends a count, and then that many lines. It holds one page at a time, however long the listing
// is, and leaves out whatever is added after the first page was read.
fn send_listing(edit connection: listener.Connection, query: Query) {
  var page = state_machine.look_up(Engine, query), sent = 0
  count = page.remaining
  connection.send("OK {count}\n")
  loop {
    lines = page.items.first_items(count - sent).map(replies.item_line)
    connection.send(lines.join(""))
    sent += lines.size
    if sent == count { return }

    page = state_machine.look_up(Engine, Query { ..query, skip: query.skip + sent }) catch e {
      // An ERR line here would be counted as part of the listing.
      Log.line("can't finish a listing: {e}")
      fail listener.EndReason.aborted
    }
  }
}

// The listener calls this whenever a connection ends, unless handle_connection returned normally.
pub fn send_goodbye(socket: net.Conn, reason: listener.EndReason) {
  match reason {
    :too_long => _ = Net.write(socket, "ERR line_too_long\n")
    :full | :draining | :idle | :stopped(_) | :closed | :aborted => {}
  }
}
