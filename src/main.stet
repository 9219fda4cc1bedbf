// suspects --listen HOST:PORT [--data DIR]
//
// A broker that sends a test's failure to the squads whose changes could have caused it.
// README.md describes its protocol. TOKENS lists the build machines' tokens, as name:token pairs.
import cli
import net
import system
import tasks
import server/config
import server/listener
import server/saved_state
import server/saved_state_disk
import ./readers { Readers, Room }
import ./state { database }
import ./talk
import ./upgrade

// One late change is saved together with a notice and its rows in the rosters, for each failing
// test that it could have broken.
const store_options = saved_state.Options { max_change_bytes: 512 << 20 }

// Every write goes through talk.save or upgrade.run, whose claims say what they may remove. The
// other routes only read, or are the store's own upkeep.
claim never uses saved_state.Store except [
  talk.save,
  upgrade.run,
  saved_state.Database.state,
  saved_state.Database.watch,
  saved_state.Database.attend,
]

data Options is cli.Cli {
  listen: net.Address,  // where clients connect
  data: cli.File?,      // the folder that holds what has been published (data by default)
}

fn serve(address: net.Address, tokens: config.Tokens, limits: listener.Options) {
  has_listened = listener.serve(
    address.host,
    address.port,
    limits,
    port => Console.line("listening on {address.line_with_port(port)}"),
    connection => talk.handle_connection(edit connection, tokens),
    talk.send_goodbye,
  )
  if not has_listened { tasks.quit(1) }
}

fn run(limits: listener.Options) {
  system.private_file_modes()  // so that this machine's other users can't read what it saves
  options = cli.read<Options>("suspects")
  tokens = config.tokens_from_env("TOKENS")
  data: Path = options.data?.path() else "data"
  with saved_state.Store = saved_state_disk.open_in(database, data, store_options) {
    with Readers = Room.new(limits.effective_max_connections()) {
      database.upkeep().run(() => {
        upgrade.run()
        serve(options.listen, tokens, limits)
      })
    }
  }
}

fn main() { run(talk.options) }
