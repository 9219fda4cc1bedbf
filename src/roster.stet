// The changes that are held against each squad, across all tests, as far as a brief can show them.
//
// A test may have any number of suspects, but only a squad's highest few can be among its highest
// overall. So those are all that's kept of each test, and a long range costs no more to enter or
// withdraw than a short one.
import server/store
import ./brief { are_highest, Highest, is_falling, max_listed }
import ./changes { are_in_order, Changes, Suspect }
import ./counts { Counts }
import ./names { ChangeNumber, Name }

// One more than a brief lists, since it also says whether there's another.
const max_kept = max_listed + 1

pub type Roster {
  // By test and then squad, highest first. No list is empty.
  lists: store.Table<(Name, Name), List<ChangeNumber>> = store.Table(),
  // How many of the lists have each change.
  pub readonly counts: Counts = Counts.new(),
  // The changes that are in any list, by squad.
  members: store.Table<(Name, ChangeNumber), Bool> = store.Table(),
}

pub Roster is store.Tables { may edit }

pub fn Roster.new() -> Roster { Roster {} }

// Returns the squad's highest changes across all tests.
pub fn Roster.highest(self, squad: Name) -> Highest {
  claim result.sums_up(number => @is_member(squad, number))

  var numbers = List<ChangeNumber>()
  for row in @members.all().under(squad).reversed() {
    invariant is_falling(numbers) and numbers.size <= max_listed
    invariant every listed in numbers { @is_member(squad, listed) }
    invariant every number: ChangeNumber {
      if @is_member(squad, number) {
        if _rest.rows_left().has((squad, number)) {
          every listed in numbers { listed > number }
        } else {
          numbers.has(number)
        }
      }
    }

    if numbers.size == max_listed { return Highest { numbers, has_more: true } }
    numbers.push(row.key().1)
  }

  Highest { numbers }
}

pub fn Roster.squads(self) -> Set<Name> {
  var squads = Set<Name>()
  for row in @members.all() { squads.add(row.key().0) }
  squads
}

pub fn Roster.has_test(self, test: Name) -> Bool { @lists.count_under(test) > 0 }

// Returns the test's change, if it has exactly one.
pub fn Roster.only(self, test: Name) -> Suspect? {
  claim every suspect: Suspect {
    if @has_sound_lists() { (result == suspect) == @has_only(test, suspect) }
  }

  var found: Suspect? = none
  for row in @lists.all().under(test) {
    invariant every squad: Name {
      if @lists.row((test, squad)) is not none and not _rest.rows_left().has((test, squad)) {
        found is some(suspect) and suspect.squad == squad
      }
    }

    invariant if found is some(suspect) {
      @lists.row((test, suspect.squad)) is some(list)
        and list.size == 1
        and list[0] == suspect.number
        and not _rest.rows_left().has((test, suspect.squad))
    }

    list = row.value()
    if found is not none or list.size > 1 { return none }
    found = Suspect { number: list[0], squad: row.key().1 }
  }

  found
}

// Replaces all of a test's changes, which have to be in order. Each squad whose highest may be
// different now is added to `affected`.
pub fn Roster.set(
  edit self,
  test: Name,
  suspects: [Suspect],
  edit affected: Set<Name>,
  changes: ProofOnly<Changes>,
) {
  spec are_known = are_in_order(suspects)
    and every each in suspects { changes.is_owned(each.number, each.squad) }
  claim if (old self).is_valid(changes) and are_known { @is_valid(changes) }
  claim @has_noted(old self, affected, old affected)
  claim every other: Name, squad: Name {
    if other != test {
      @list(other, squad) == (old self).list(other, squad)
    } else if are_in_order(suspects) {
      are_highest(@list(test, squad), 11, number => suspects.has(Suspect { number, squad }))
    }
  }

  lists = highest_by_squad(suspects)
  keys = @lists.all().under(test).keys()
  for done, (_, squad) in keys {
    invariant if (old self).is_valid(changes) { @is_valid(changes) }
    invariant @has_noted(old self, affected, old affected)
    invariant every other: Name, name: Name {
      is_cleared = other == test and not lists.has(name) and keys[..done].has((test, name))
      if is_cleared {
        @list(other, name).is_empty()
      } else {
        @list(other, name) == (old self).list(other, name)
      }
    }

    if not lists.has(squad) { @set_list(test, squad, [], edit affected, changes) }
  }

  for squad, list in lists {
    invariant if (old self).is_valid(changes) and are_known { @is_valid(changes) }
    invariant @has_noted(old self, affected, old affected)
    invariant every other: Name, name: Name {
      is_done = other == test and not _rest.has(name)
      @list(other, name)
        == if is_done { lists.get(name) else [] } else { (old self).list(other, name) }
    }

    @set_list(test, squad, list, edit affected, changes)
  }
}

// Adds a change that the test doesn't have, without going through its others again.
pub fn Roster.add(
  edit self,
  test: Name,
  suspect: Suspect,
  edit affected: Set<Name>,
  changes: ProofOnly<Changes>,
) {
  spec earlier = (old self).list(test, suspect.squad)
  spec is_new = (old self).is_valid(changes) and not earlier.has(suspect.number)
  claim if is_new and changes.is_owned(suspect.number, suspect.squad) { @is_valid(changes) }
  claim if is_new {
    has_added(@list(test, suspect.squad), earlier, suspect.number)
  }

  claim @has_noted(old self, affected, old affected)
  claim every other: Name, squad: Name {
    if other != test or squad != suspect.squad {
      @list(other, squad) == (old self).list(other, squad)
    }
  }

  list = with_number(@lists.get((test, suspect.squad)) else [], suspect.number)
  @set_list(test, suspect.squad, list, edit affected, changes)
}

fn with_number(take list: List<ChangeNumber>, number: ChangeNumber) -> List<ChangeNumber> {
  claim if is_falling(old list) and not (old list).has(number) {
    has_added(result, old list, number)
  }

  list.insert(list.count(kept => kept > number), number)
  list.truncate(max_kept)
  list
}

fn highest_by_squad(suspects: [Suspect]) -> Map<Name, List<ChangeNumber>> {
  claim every squad: Name {
    if are_in_order(suspects) {
      are_highest(result.get(squad) else [], 11, number => suspects.has(Suspect { number, squad }))
    }
  }

  var lists = Map<Name, List<ChangeNumber>>()
  for at, suspect in reverse suspects {
    invariant every squad: Name {
      if are_in_order(suspects) {
        are_highest(lists.get(squad) else [], 11, number => suspects[at..].has(Suspect {
          number,
          squad,
        }))
      }
    }

    edit list = lists.get_or_insert(suspect.squad, [])
    if list.size < max_kept { list.push(suspect.number) }
  }

  lists
}

fn Roster.set_list(
  edit self,
  test: Name,
  squad: Name,
  list: List<ChangeNumber>,
  edit affected: Set<Name>,
  changes: ProofOnly<Changes>,
) {
  spec is_sound = (old self).is_valid(changes)
    and is_falling(list)
    and every number in list { changes.is_owned(number, squad) }
  claim if is_sound { @is_valid(changes) }
  claim @has_noted(old self, affected, old affected)
  claim every other: Name, name: Name {
    @list(other, name)
      == if other == test and name == squad { list } else { (old self).list(other, name) }
  }

  earlier = @lists.get((test, squad)) else []
  if list == earlier { return }
  if list.is_empty() { @lists.remove((test, squad)) } else { @lists.put((test, squad), list) }

  spec listed = self
  proof holders_are_counted(old self)
  prove every number: ChangeNumber {
    @holders(number)
      == (old self).holders(number) + one_if(list.has(number)) - one_if(earlier.has(number))
  }

  for done, number in list {
    invariant identical(@lists, listed.lists)
    invariant @has_noted(old self, affected, old affected)
    invariant if is_sound { @has_right_members(changes) }
    invariant every each: ChangeNumber {
      if is_sound {
        @counts.at(each)
          == (old self).counts.at(each) + one_if(list[..done].has(each) and not earlier.has(each))
      }
    }

    if not earlier.has(number) and @counts.add(number, 1) == 1 {
      @members.put((squad, number), true)
      affected.add(squad)
    }
  }

  for done, number in earlier {
    invariant identical(@lists, listed.lists)
    invariant @has_noted(old self, affected, old affected)
    invariant if is_sound { @has_right_members(changes) }
    invariant every each: ChangeNumber {
      if is_sound {
        @counts.at(each)
          == listed.holders(each) + one_if(earlier[done..].has(each) and not list.has(each))
      }
    }

    if not list.has(number) and @counts.add(number, -1) == 0 {
      @members.remove((squad, number))
      affected.add(squad)
    }
  }
}

// ## What the claims mean

pub spec fn Roster.list(self, test: Name, squad: Name) -> [ChangeNumber] {
  @lists.row((test, squad)) else []
}

pub spec fn Roster.is_member(self, squad: Name, number: ChangeNumber) -> Bool {
  @members.row((squad, number)) is not none
}

pub spec fn Roster.has_only(self, test: Name, suspect: Suspect) -> Bool {
  @list(test, suspect.squad).size == 1
    and @list(test, suspect.squad)[0] == suspect.number
    and every squad: Name { squad == suspect.squad or @list(test, squad).is_empty() }
}

pub spec fn has_added(list: [ChangeNumber], earlier: [ChangeNumber], added: ChangeNumber) -> Bool {
  are_highest(list, 11, number => earlier.has(number) or number == added)
    and list.size == min(earlier.size + 1, 11)
}

// Whether `affected` has grown by each squad whose members have changed since `earlier`.
pub spec fn Roster.has_noted(
  self,
  earlier: Roster,
  affected: Set<Name>,
  earlier_affected: Set<Name>,
) -> Bool {
  (every squad: Name {
    if earlier_affected.has(squad) { affected.has(squad) }
  })
    and every squad: Name, number: ChangeNumber {
      affected.has(squad) or @is_member(squad, number) == earlier.is_member(squad, number)
    }
}

spec fn one_if(is_true: Bool) -> Int {
  if is_true { 1 } else { 0 }
}

// How many of the lists have the change.
pub spec fn Roster.holders(self, number: ChangeNumber) -> Int {
  @lists.sum(list => one_if(list.has(number)))
}

pub spec fn Roster.has_sound_lists(self) -> Bool {
  every test: Name, squad: Name {
    if @lists.row((test, squad)) is some(list) { list.size > 0 and is_falling(list) }
  }
}

spec fn Roster.has_right_members(self, changes: Changes) -> Bool {
  (every squad: Name, number: ChangeNumber {
    if @is_member(squad, number) { changes.is_owned(number, squad) and @counts.at(number) > 0 }
  })
    and every number: ChangeNumber {
      @counts.at(number) == 0
        or (changes.at(number) is some(change) and @is_member(change.squad, number))
    }
}

// Whether the lists have only their squads' changes, and the counts and the members follow them.
pub spec fn Roster.is_valid(self, changes: Changes) -> Bool {
  @has_sound_lists()
    and (every test: Name, squad: Name {
      every number in @list(test, squad) { changes.is_owned(number, squad) }
    })
    and (every number: ChangeNumber { @counts.at(number) == @holders(number) })
    and @has_right_members(changes)
}

proof fn holders_are_counted(roster: Roster) {
  claim every number: ChangeNumber {
    roster.holders(number) >= 0
      and (roster.holders(number) > 0)
        == any test: Name, squad: Name { roster.list(test, squad).has(number) }
  } by {
    spec rows = roster.lists.contents()
    prove roster.holders(number) == rows.entry_list().sum(row => one_if(row.value.has(number)))
    prove every row in rows.entry_list() { roster.list(row.key.0, row.key.1) == row.value }
  }
}

pub proof fn members_are_listed(roster: Roster, changes: Changes, squad: Name) {
  require roster.is_valid(changes)
  claim every number: ChangeNumber {
    roster.is_member(squad, number) == any test: Name { roster.list(test, squad).has(number) }
  }

  holders_are_counted(roster)
}
