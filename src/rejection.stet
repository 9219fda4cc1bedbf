// Every error that a client can get. README.md explains each of them, under Errors. Nothing has
// changed, except that after `down` a fact may have been saved.
//
// Each reply is a literal, so that sending it takes no memory when there's none left.
//
// A fatal error ends the connection. The client may be guessing tokens or speaking another
// protocol, so its later lines mustn't run as commands. Or it's using room that it can't have, or
// its request was broken off.
pub table Rejection | reply: Str       | is_fatal: Bool {
  auth              | "ERR auth\n"     | false  // Publishing needs AUTH first.
  args              | "ERR args\n"     | false  // The arguments don't fit the command.
  number            | "ERR number\n"   | false  // A number is malformed or out of range.
  name              | "ERR name\n"     | false  // A name is malformed or too long.
  conflict          | "ERR conflict\n" | false  // That change was published differently.
  ahead             | "ERR ahead\n"    | false  // The channel hasn't reached that position.
  many              | "ERR many\n"     | false  // There would be too many components or channels.
  command           | "ERR command\n"  | true   // There's no such command.
  token             | "ERR token\n"    | true   // The token is wrong, or too many were.
  long              | "ERR long\n"     | true   // The line is too long.
  busy              | "ERR busy\n"     | true   // There's no room for another connection or reader.
  down              | "ERR down\n"     | true   // The broker couldn't finish the request.
}

test "each error's reply is ERR and its name" {
  for reason in Rejection.all { expect reason.reply == "ERR {reason.name}\n" }
}
