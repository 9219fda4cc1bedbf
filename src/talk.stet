// Handles one connection. A fact gets its OK only once it's safely on disk.
import error
import net
import tasks
import server/auth_throttle
import server/config
import server/listener
import server/rules
import server/saved_state
import server/store
import ./facts { Detail, Fact, Receipt }
import ./protocol
import ./queries
import ./readers { Place, Readers }
import ./rejection { Rejection }
import ./state { database, State }
import ./subscriptions { Subscriptions }
import ./turns

const max_line_size = 64 << 10

pub const options: listener.Options = listener.Options {
  idle_timeout: 10m,
  request_read_timeout: 30s,
  shutdown_timeout: 4s,
  files_per_connection: 0,
  memory_per_connection: 4 * max_line_size,
  // A new connection may be a build machine's. It's readers that wait in line, in turns.stet.
  queues_new_callers: false,
}

// A newcomer has made no request yet, and a machine has signed in.
type Role = newcomer | reader(Place) | machine

type Session { role: Role = :newcomer, subscriptions: Subscriptions = Subscriptions.new() }

pub fn handle_connection(edit connection: listener.Connection, tokens: config.Tokens) {
  converse(edit connection, tokens) catch error.Error(failure) {
    Log.line("a request couldn't be finished: {failure}")
    connection.send(Rejection.down.reply)
  }
}

fn converse(edit connection: listener.Connection, tokens: config.Tokens) {
  var session = Session {}
  loop {
    session.subscriptions.send_news(edit connection)
    connection.flush()  // The next request may have arrived already, and may be slow.
    line = read_line_or_news(edit connection, session.subscriptions) else continue
    reply = session.respond(line, connection.socket, tokens) catch Rejection(reason) {
      connection.send(reason.reply)
      if reason.is_fatal { return }
      continue
    }

    connection.send("{reply}\n")
  }
}

// Returns none if there may be news to send first.
fn read_line_or_news(
  edit connection: listener.Connection,
  subscriptions: Subscriptions,
) -> List<u8>? {
  connection.mark_idle()  // A shutdown doesn't wait for a connection that is between requests.
  if subscriptions.is_empty() { return connection.read_line(max_line_size) }

  // A subscriber may only listen. TCP keepalive drops a dead one.
  connection.idle_timeout = forever
  news = database.watch(state => subscriptions.has_news(state))
  connection.read_line_or(max_line_size, news.key, () => news.is_due())
}

fn Session.respond(edit self, line: [u8], socket: net.Conn, tokens: config.Tokens) -> Text {
  // A connection that stays open has signed in or holds a reader's place.
  claim if succeeds or (fails Rejection(reason) and not reason.is_fatal) { @role is not :newcomer }

  // A fact that isn't refused has been saved as it was read.
  claim if succeeds {
    any protocol.parse(parsed) returned _ { parsed == line }
  }

  claim if succeeds {
    after protocol.parse(_) returned :publish(fact) {
      any save(saved) returned _ { identical(saved, fact) }
    }
  }

  request = protocol.parse(line) catch reason {
    @seat_newcomer_as_reader(socket)
    fail reason
  }

  if request is not :auth(_) { @seat_newcomer_as_reader(socket) }
  match request {
    :auth(token) => {
      :valid(_) = auth_throttle.verify_token_text(socket, token, tokens) else fail Rejection.token
      @role = :machine
      "OK"
    }
    :query(query) if @role is :machine =>
      store.read_state(database.state(), state => queries.answer(state, query))
    :query(query) => turns.read(:queries, state => queries.answer(state, query))
    :publish(fact) => {
      if @role is not :machine { fail Rejection.auth }
      save(fact).reply()
    }
    :subscribe(channel, position) => "OK {@subscriptions.add(channel, position)}"
  }
}

fn Session.seat_newcomer_as_reader(edit self, socket: net.Conn) {
  if @role is :newcomer {
    @role = :reader(Readers.admit(socket.id()) else fail Rejection.busy)
  }
}

// Returns once the fact is on disk.
fn save(fact: Fact) -> Receipt {
  claim before State.publish(_, published) { identical(published, fact) }
  claim if succeeds {
    State.publish returned _ and saved_state.Database.change returned _
  }

  database.change(rules.no_caller(), (state, _) => {
    // **Nothing is lost,** except the one result or skip that a retraction names.
    claim every detail: Detail {
      if state.has_lost(old state, detail) { fact.retracts(detail) }
    }

    state.publish(fact)
  })
}

pub fn send_goodbye(socket: net.Conn, reason: listener.EndReason) {
  match reason {
    :full => _ = Net.write(socket, Rejection.busy.reply)
    :too_long => _ = Net.write(socket, Rejection.long.reply)
    :stopped(:memory | :cpu | :panic | :canceled) => report_stop(socket)
    :draining | :idle | :stopped(:shutdown) | :closed | :aborted => {}
  }
}

// A stopped task can't reply for itself. This can't land in the middle of a line, since each send
// is of whole lines, and a socket takes no more once a write has been broken off.
fn report_stop(socket: net.Conn) {
  _ = Net.write(socket, Rejection.down.reply)

  // The listener resets the connection next, which would discard a reply that's still on its way.
  Net.shutdown(socket)
  _ = tasks.limit_waits(2s, () => Net.wait_for_close(socket))
}
