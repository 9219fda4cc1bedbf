// Handles one connection. A fact gets its OK only once it's safely on disk.
import error
import net
import server/listener
import server/rules
import server/store
import ./protocol
import ./queries
import ./rejection { Rejection }
import ./state { database }
import ./subscriptions { Subscriptions }

const max_line_size = 64 << 10

pub const options: listener.Options = listener.Options {
  idle_timeout: 10m,
  request_read_timeout: 30s,
  shutdown_timeout: 4s,
  files_per_connection: 0,
  memory_per_connection: 4 * max_line_size,
}

pub fn handle_connection(edit connection: listener.Connection) {
  converse(edit connection) catch error.Error(failure) {
    Log.line("the store failed: {failure}")
    connection.send("ERR down\n")
  }
}

fn converse(edit connection: listener.Connection) {
  var subscriptions = Subscriptions.new()
  loop {
    subscriptions.send_news(edit connection)
    line = read_line_or_news(edit connection, subscriptions) else continue
    reply = respond(edit subscriptions, line) catch Rejection(reason) {
      // The client may be speaking another protocol, so its later lines mustn't run as commands.
      if reason is :command { return connection.send("ERR command\n") }
      "ERR {reason.name}"
    }

    connection.send("{reply}\n")
  }
}

// Returns none if there may be news to send first.
fn read_line_or_news(
  edit connection: listener.Connection,
  subscriptions: Subscriptions,
) -> List<u8>? {
  connection.mark_idle()  // A shutdown doesn't wait for a connection that is between requests.
  if subscriptions.is_empty() { return connection.read_line(max_line_size) }

  // A subscriber may only listen. TCP keepalive drops a dead one.
  connection.idle_timeout = forever
  news = database.watch(state => subscriptions.has_news(state))
  connection.read_line_or(max_line_size, news.key, () => news.is_due())
}

fn respond(edit subscriptions: Subscriptions, line: [u8]) -> Text {
  match protocol.parse(line) {
    :query(query) => store.read_state(database.state(), state => queries.answer(state, query))
    :publish(fact) => {
      database.change(rules.no_caller(), (state, _) => state.publish(fact))
      "OK"
    }
    :subscribe(channel, position) => "OK {subscriptions.add(channel, position)}"
  }
}

pub fn send_goodbye(socket: net.Conn, reason: listener.EndReason) {
  match reason {
    :full => _ = Net.write(socket, "ERR busy\n")
    :too_long => _ = Net.write(socket, "ERR long\n")
    :draining | :idle | :stopped(_) | :closed | :aborted => {}
  }
}
