// Keeps room for build machines, by limiting how many of the connections readers can hold. A reader
// is a connection that has made a request and hasn't signed in.
import net

pub shared port Readers = Room { admit, release }

// A reader's place is freed when this is dropped, however its connection ends.
pub unique type Place { socket: net.ConnId } cleanup Readers.release(socket)

pub type Room { connections: Size, holders: Set<net.ConnId> = Set() }
  // Readers leave at least a tenth of the connections.
  claim 10 * (@connections - @holders.size) >= @connections

pub fn Room.new(connections: Size) -> Room {
  claim result.connections == connections and result.holders.is_empty()

  Room { connections }
}

pub fn Room.admit(edit self, socket: net.ConnId) -> Place? {
  // A reader is only turned away if it would take from that tenth.
  claim (result is none) == (10 * (@connections - old @holders.size - 1) < @connections)
  claim @connections == old @connections
  claim every other: net.ConnId {
    @holders.has(other) == ((old @holders).has(other) or (other == socket and result is not none))
  }

  if @holders.size >= @connections - @connections.ceil_div(10) { return none }
  @holders.add(socket)
  Place { socket }
}

pub fn Room.release(edit self, socket: net.ConnId) {
  claim @connections == old @connections
  claim every other: net.ConnId {
    @holders.has(other) == ((old @holders).has(other) and other != socket)
  }

  @holders.swap_remove(socket)
}
