// A squad's share of a test's suspects, which is what its notices say.
import ./changes { are_in_order, Suspect }
import ./names { ChangeNumber, Name }

const max_listed = 10

// How many of the suspects are the squad's, and the lowest-numbered few of those.
pub data Share { count: Size = 0, earliest: List<ChangeNumber> = [] }

// Adds a change that the share doesn't have. The order of the calls doesn't affect the result.
pub fn Share.add(edit self, number: ChangeNumber) {
  claim @has_added(old self, number)

  @count += 1
  @earliest.insert(@earliest.count(listed => listed < number), number)
  @earliest.truncate(max_listed)
}

pub fn shares_of(suspects: [Suspect]) -> Map<Name, Share> {
  claim every squad: Name {
    result.has(squad) == suspects.any(suspect => suspect.squad == squad)
  }

  claim every squad: Name {
    if are_in_order(suspects) and result.get(squad) is some(share) {
      is_share_of(share, suspects, squad)
    }
  }

  var shares = Map<Name, Share>()
  for done, suspect in suspects {
    invariant every squad: Name {
      if are_in_order(suspects) {
        is_share_of(shares.get(squad) else Share {}, suspects[..done], squad)
      }
    }

    shares.get_or_insert(suspect.squad, Share {}).add(suspect.number)
  }

  shares
}

// ## What the claims mean

// Change numbers, as many as there may be.
pub spec data Numbers { list: List<Int> }

spec fn Numbers.are_valid(self) -> Bool {
  (every number in @list { 1 <= number <= Int.max_value() })
    and every i in 0..@list.size, j in i + 1..@list.size { @list[i] < @list[j] }
}

pub spec fn Numbers.with_one(self, number: Int) -> Numbers {
  claim every each: Int { result.list.has(each) == (@list.has(each) or each == number) }

  at = @list.count(each => each < number)
  Numbers { list: @list[..at] + [number] + @list[at..] }
}

// Whether the numbers are in order, and the share has their count and the first ten.
pub spec fn Share.sums_up(self, numbers: Numbers) -> Bool {
  numbers.are_valid()
    and @count == numbers.list.size
    and @earliest.size == min(@count, 10)
    and every i in 0..@earliest.size { @earliest[i] == numbers.list[i] }
}

pub spec fn Share.has_added(self, earlier: Share, number: ChangeNumber) -> Bool {
  @count > earlier.count and every numbers: Numbers {
    if earlier.sums_up(numbers) and not numbers.list.has(number) {
      @sums_up(numbers.with_one(number))
    }
  }
}

pub spec fn is_share_of(share: Share, suspects: [Suspect], squad: Name) -> Bool {
  any numbers: Numbers {
    share.sums_up(numbers) and every number: ChangeNumber {
      numbers.list.has(number) == suspects.has(Suspect { number, squad })
    }
  }
}
