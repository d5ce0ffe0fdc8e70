// Handles one connection. A command gets its reply only once it's safely on disk.
import error
import net
import server/listener
import server/state_machine
import ./requests { Rejection }
import ./state { Command, Engine, Refusal }

const max_line_size = 64 << 10

pub const options: listener.Options = listener.Options {
  idle_timeout: 5m,
  request_read_timeout: 2m,
  shutdown_timeout: 4s,
}

pub fn handle_connection(edit connection: listener.Connection) {
  loop {
    connection.mark_idle()  // A shutdown doesn't wait for a connection that is between requests.
    line = connection.read_line(max_line_size)
    reply = execute(requests.parse(line)) catch e {
      match e {
        // The client may be speaking another protocol, so its later lines mustn't run as commands.
        Rejection(:unknown_command) => return connection.send("ERR unknown_command\n")
        Rejection(reason) => "ERR {reason.name}"
        error.Error(failure) => {
          Log.line("can't carry out a request: {failure}")
          "ERR try_again"
        }
      }
    }

    connection.send("{reply}\n")
  }
}

fn execute(command: Command) -> Text {
  receipt = state_machine.execute(Engine, command) catch Refusal(_) {
    panic("no command is refused")
  }

  match receipt {
    :filed(entry) => "OK {entry.number}"
  }
}

// The listener calls this whenever a connection ends, unless handle_connection returned normally.
pub fn send_goodbye(socket: net.Conn, reason: listener.EndReason) {
  match reason {
    :too_long => _ = Net.write(socket, "ERR line_too_long\n")
    :full | :draining | :idle | :stopped(_) | :closed | :aborted => {}
  }
}
