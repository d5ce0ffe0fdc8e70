// gauging --listen HOST:PORT --data FOLDER
//
// Numbers and grades discharge measurements, and keeps each site's register. README.md describes
// the protocol, and the settings TOKENS and OFFICE.
import cli
import net
import system
import server/config
import server/listener
import server/state_machine
import ./access { Staff }
import ./admission
import ./engine { Engine }
import ./memory
import ./queries
import ./state { State }
import ./talk

data Options is cli.Cli {
  listen: net.Address,  // where clients connect
  data: cli.File,       // the folder that holds the ratings and registers
}

fn serve(address: net.Address, staff: Staff) {
  // A client only reaches the sites through `respond`, whose claims say who may do what.
  claim never uses Engine except [talk.respond]

  has_listened = memory.serve_while_enough(
    () => listener.serve(
      address.host,
      address.port,
      admission.options,
      port => Console.line("listening on {address.line_with_port(port)}"),
      connection => admission.handle_connection(edit connection, staff),
      admission.send_goodbye,
    )
  )
  if not has_listened { fail config.exit_error(1, "the listener didn't start") }
}

// The exit code is 2 for a bad setting, 3 if the data is in use, 4 if it's damaged, and 1 for any
// other failure.
fn main() {
  system.private_file_modes()  // so that this machine's other users can't read what it saves
  options = cli.read<Options>("gauging")
  staff = Staff.from_env()
  config.reserve_port(options.listen.host, options.listen.port)
  with Engine = state_machine.new() {
    state_machine.run(
      Engine,
      options.data.path(),
      State.new,
      execute: State.execute,
      look_up: queries.look_up,
      serve: () => serve(options.listen, staff),
    )
  }
}
