// Parses a line into a request. README.md describes the protocol.
import ./changes { Change }
import ./channels { brief_channel, brief_prefix, Channel, unreliable_channel }
import ./facts { Fact }
import ./names { ChangeNumber, Name }
import ./queries { Query }
import ./rejection { Rejection }
import ./window { Outcome }

const commands = [
  "AUTH", "CHANGE", "TEST", "PASS", "FAIL", "SKIP", "RETRACT", "STATUS", "SUSPECTS", "NEXT",
  "FAILING", "BLAME", "WHY", "CULPRITS", "SUBSCRIBE",
]

pub type Request =
  | auth(token: Text)
  | publish(Fact)
  | query(Query)
  | subscribe(channel: Channel, position: Int)

pub fn parse(line: [u8]) -> Request {
  text = line.utf8_lossy()
  words = text.words().list()
  match words {
    ["AUTH", token] => :auth(token)
    ["CHANGE", number, squad, ..] => :publish(:change(parse_change_number(number), Change {
      squad: parse_name(squad),
      components: parse_names(words[3..]),
    }))
    ["TEST", test, _, ..] => :publish(:scope(parse_name(test), parse_names(words[2..])))
    ["PASS", test, number] => :publish(parse_result(test, number, :passed))
    ["FAIL", test, number] => :publish(parse_result(test, number, :failed))
    ["SKIP", number] => :publish(:skip(parse_change_number(number)))
    ["RETRACT", "PASS", test, number] => :publish(parse_retraction(test, number, :passed))
    ["RETRACT", "FAIL", test, number] => :publish(parse_retraction(test, number, :failed))
    ["RETRACT", "SKIP", number] => :publish(:skip_retraction(parse_change_number(number)))
    ["STATUS", test] => :query(:status(parse_name(test)))
    ["SUSPECTS", test] => :query(:suspects(parse_name(test), none))
    ["SUSPECTS", test, after] => :query(:suspects(parse_name(test), parse_change_number(after)))
    ["NEXT", test] => :query(:next(parse_name(test)))
    ["FAILING"] => :query(:failing(none))
    ["FAILING", after] => :query(:failing(parse_name(after)))
    ["BLAME", squad] => :query(:blame(parse_name(squad), none))
    ["BLAME", squad, after] => :query(:blame(parse_name(squad), parse_change_number(after)))
    ["WHY", number] => :query(:why(parse_change_number(number), none))
    ["WHY", number, after] => :query(:why(parse_change_number(number), parse_name(after)))
    ["CULPRITS"] => :query(:culprits(none))
    ["CULPRITS", after] => :query(:culprits(parse_change_number(after)))
    ["SUBSCRIBE", channel] => :subscribe(parse_channel(channel), 0)
    ["SUBSCRIBE", channel, position] => :subscribe(parse_channel(channel), parse_number(position))
    [command, ..] if commands.has(command) => fail Rejection.args
    else => fail Rejection.command
  }
}

fn parse_result(test: Str, number: Str, outcome: Outcome) -> Fact {
  :outcome(parse_name(test), parse_change_number(number), outcome)
}

fn parse_retraction(test: Str, number: Str, outcome: Outcome) -> Fact {
  :retraction(parse_name(test), parse_change_number(number), outcome)
}

fn parse_number(word: Str) -> Int { word.parse_digits(10) else fail Rejection.number }

fn parse_change_number(word: Str) -> ChangeNumber {
  ChangeNumber.of(parse_number(word)) else fail Rejection.number
}

fn parse_name(word: Str) -> Name { Name.of(word) else fail Rejection.name }

fn parse_names(words: [Str]) -> Set<Name> { Set.of(words.map(word => parse_name(word))) }

fn parse_channel(word: Str) -> Channel {
  if word.strip_prefix(brief_prefix) is some(squad) { return brief_channel(parse_name(squad)) }
  if word == unreliable_channel { unreliable_channel } else { parse_name(word) }
}
