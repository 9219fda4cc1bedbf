// Handles one connection. A fact gets its OK only once it's safely on disk.
import error
import net
import server/listener
import server/rules
import server/store
import ./protocol
import ./queries
import ./rejection { Rejection }
import ./state { database }

const max_line_size = 64 << 10

pub const options: listener.Options = listener.Options {
  idle_timeout: 10m,
  request_read_timeout: 30s,
  shutdown_timeout: 4s,
  files_per_connection: 0,
  memory_per_connection: 4 * max_line_size,
}

pub fn handle_connection(edit connection: listener.Connection) {
  loop {
    connection.mark_idle()  // A shutdown doesn't wait for a connection that is between requests.
    line = connection.read_line(max_line_size)
    reply = respond(line) catch e {
      match e {
        // The client may be speaking another protocol, so its later lines mustn't run as commands.
        Rejection(:command) => return connection.send("ERR command\n")
        Rejection(reason) => "ERR {reason.name}"
        error.Error(failure) => {
          Log.line("the store failed: {failure}")
          return connection.send("ERR down\n")
        }
      }
    }

    connection.send("{reply}\n")
  }
}

fn respond(line: [u8]) -> Text {
  match protocol.parse(line) {
    :query(query) => store.read_state(database.state(), state => queries.answer(state, query))
    :publish(fact) => {
      database.change(rules.no_caller(), (state, _) => state.publish(fact))
      "OK"
    }
  }
}

pub fn send_goodbye(socket: net.Conn, reason: listener.EndReason) {
  match reason {
    :full => _ = Net.write(socket, "ERR busy\n")
    :too_long => _ = Net.write(socket, "ERR long\n")
    :draining | :idle | :stopped(_) | :closed | :aborted => {}
  }
}
