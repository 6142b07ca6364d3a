// WATER_KEY=SECRET water --listen HOST:PORT --orchard FILE --data FOLDER
//
// A UDP server that tells drip irrigation valves how long to open. README.md has the protocol.
import cli
import error
import io
import net
import serving
import system
import tasks
import server/config
import server/saved_state
import ./orchard { Orchard }
import ./orchard_file
import ./signing { Key }
import ./state { database }
import ./talk

data Options is cli.Cli {
  listen: net.Address,  // where datagrams arrive
  orchard: cli.File,    // the JSON file that describes the blocks
  data: cli.File,       // the folder that keeps the diary
}

fn load_orchard(file: cli.File) -> Orchard {
  orchard_file.parse(io.read(file.path())) catch e { fail config.exit_error(2, "{file}: {e}") }
}

fn serve_until_stopped(address: net.Address, key: Key, orchard: Orchard) {
  // Nothing reaches the diary, or replies, but through the function that checks the tag.
  claim never uses saved_state.Store except [talk.answer]
  claim never uses Udp.reply except [talk.answer]

  _serving = serving.begin()
  socket = net.listen_udp(address.host, address.port)
  Console.line("ready")
  was_told_to_stop =
    tasks.cancel_when(() => talk.serve(socket, key, orchard), () => { _ = Signal.wait_for_term() })
  if not was_told_to_stop { fail error.other("the socket failed") }
}

// The exit code is 2 for a bad setting, 3 if the data is in use, 4 if it's damaged, and 1 for any
// other failure.
fn main() {
  system.private_file_modes()
  options = cli.read<Options>("water")
  key = signing.key_from_env()
  orchard = load_orchard(options.orchard)
  with saved_state.Store = database.open_in(options.data.path()) {
    database.upkeep().run(() => serve_until_stopped(options.listen, key, orchard))
  }
}
