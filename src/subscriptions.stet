// Sends one connection the notices of its channels. It reads them from the store, so a slow
// subscriber holds up nobody and misses nothing, and no notice goes out before it's saved.
import server/listener
import ./channels { Channel }
import ./rejection { Rejection }
import ./state { database, State }
import ./turns

const max_channels = 1_000
const batch_size = 200

// For each channel, the position of the last notice that the client has.
pub type Subscriptions { positions: Map<Channel, Int> = Map() }

pub fn Subscriptions.new() -> Subscriptions { Subscriptions {} }

pub fn Subscriptions.is_empty(self) -> Bool { @positions.is_empty() }

// Subscribes to the notices after `position`, and returns the channel's latest position.
pub fn Subscriptions.add(edit self, channel: Channel, position: Int) -> Int {
  latest = database.state().channels.latest(channel)

  // Starting beyond the end would silently skip the notices up to there.
  if position > latest { fail Rejection.ahead }
  if @positions.size >= max_channels and not @positions.has(channel) { fail Rejection.many }
  @positions[channel] = position
  latest
}

pub fn Subscriptions.has_news(self, state: State) -> Bool {
  @positions.any((channel, position) => state.channels.latest(channel) > position)
}

// Sends at least the notices that have been saved so far.
pub fn Subscriptions.send_news(edit self, edit connection: listener.Connection) {
  for channel, edit position in @positions {
    latest = database.state().channels.latest(channel)
    while position < latest {
      after = position
      batch = turns.read(:news, state => state.channels.after(channel, after, batch_size))
      var lines = ""
      for notice in batch {
        position += 1
        lines.add("NEWS {channel} {position} {notice.line()}\n")
      }

      connection.send(lines)
    }
  }
}
