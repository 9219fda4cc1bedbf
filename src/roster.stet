// The changes that are held against each squad, across all tests, as far as a brief can show them.
//
// A test may have any number of suspects, but only a squad's highest few can be among its highest
// overall. So those are all that's kept of each test, and a long range costs no more to enter or
// withdraw than a short one.
import server/store
import ./brief { Highest, max_listed }
import ./changes { Suspect }
import ./counts { Counts }
import ./names { ChangeNumber, Name }

// One more than a brief lists, since it also says whether there's another.
const max_kept = max_listed + 1

pub type Roster {
  // By test and then squad, highest first. No list is empty.
  lists: store.Table<(Name, Name), List<ChangeNumber>> = store.Table(),
  // How many of the lists have each change.
  pub readonly counts: Counts = Counts.new(),
  // The changes that are in any list, by squad.
  members: store.Table<(Name, ChangeNumber), Bool> = store.Table(),
}

pub Roster is store.Tables { may edit }

pub fn Roster.new() -> Roster { Roster {} }

// Returns the squad's highest changes across all tests.
pub fn Roster.highest(self, squad: Name) -> Highest {
  var numbers = List<ChangeNumber>()
  for row in @members.all().under(squad).reversed() {
    if numbers.size == max_listed { return Highest { numbers, has_more: true } }
    numbers.push(row.key().1)
  }

  Highest { numbers }
}

pub fn Roster.squads(self) -> Set<Name> {
  var squads = Set<Name>()
  for row in @members.all() { squads.add(row.key().0) }
  squads
}

pub fn Roster.has_test(self, test: Name) -> Bool { @lists.count_under(test) > 0 }

// Returns the test's change, if it has exactly one.
pub fn Roster.only(self, test: Name) -> Suspect? {
  var found: Suspect? = none
  for row in @lists.all().under(test) {
    list = row.value()
    if found is not none or list.size > 1 { return none }
    found = Suspect { number: list[0], squad: row.key().1 }
  }

  found
}

// Replaces all of a test's changes, which have to be in order. Each squad whose highest may be
// different now is added to `affected`.
pub fn Roster.set(edit self, test: Name, suspects: [Suspect], edit affected: Set<Name>) {
  lists = highest_by_squad(suspects)
  for (_, squad) in @lists.all().under(test).keys() {
    if not lists.has(squad) { @set_list(test, squad, [], edit affected) }
  }

  for squad, list in lists { @set_list(test, squad, list, edit affected) }
}

// Adds a change that the test doesn't have, without going through its others again.
pub fn Roster.add(edit self, test: Name, suspect: Suspect, edit affected: Set<Name>) {
  var list = @lists.get((test, suspect.squad)) else []
  list.insert(list.count(kept => kept > suspect.number), suspect.number)
  list.truncate(max_kept)
  @set_list(test, suspect.squad, list, edit affected)
}

fn highest_by_squad(suspects: [Suspect]) -> Map<Name, List<ChangeNumber>> {
  var lists = Map<Name, List<ChangeNumber>>()
  for suspect in reverse suspects {
    edit list = lists.get_or_insert(suspect.squad, [])
    if list.size < max_kept { list.push(suspect.number) }
  }

  lists
}

fn Roster.set_list(
  edit self,
  test: Name,
  squad: Name,
  list: List<ChangeNumber>,
  edit affected: Set<Name>,
) {
  earlier = @lists.get((test, squad)) else []
  if list == earlier { return }
  if list.is_empty() { @lists.remove((test, squad)) } else { @lists.put((test, squad), list) }

  for number in list {
    if not earlier.has(number) and @counts.add(number, 1) == 1 {
      @members.put((squad, number), true)
      affected.add(squad)
    }
  }

  for number in earlier {
    if not list.has(number) and @counts.add(number, -1) == 0 {
      @members.remove((squad, number))
      affected.add(squad)
    }
  }
}
