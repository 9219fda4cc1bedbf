// Why a request was rejected. The client gets "ERR" and the case's name, and nothing has changed.
pub type Rejection =
  | command   // There's no such command.
  | token     // The token is wrong, or this address has sent too many wrong ones.
  | auth      // Publishing needs AUTH first.
  | args      // It has the wrong number of arguments, or RETRACT doesn't name PASS, FAIL or SKIP.
  | number    // A number is malformed or out of range.
  | name      // A name is malformed or too long.
  | conflict  // That change was already published, with another squad or other components.
  | ahead     // The channel has no notice at that position yet.
  | many      // The request would go over a limit on how many of something there may be.
  | busy      // There's no room for another reader.

// Whether the connection ends after this. The client may be guessing tokens or speaking another
// protocol, so its later lines mustn't run as commands. Or it's using room that it can't have.
pub fn Rejection.is_fatal(self) -> Bool { self is :command | :token | :busy }
