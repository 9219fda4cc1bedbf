// A squad's share of a test's suspects, which is what its notices say.
import ./changes { Suspect }
import ./names { ChangeNumber, Name }

const max_listed = 10

// How many of the suspects are the squad's, and the lowest-numbered few of those.
pub data Share { count: Size = 0, earliest: List<ChangeNumber> = [] }

// Adds a change that the share doesn't have. The order of the calls doesn't affect the result.
pub fn Share.add(edit self, number: ChangeNumber) {
  @count += 1
  @earliest.insert(@earliest.count(listed => listed < number), number)
  @earliest.truncate(max_listed)
}

pub fn shares_of(suspects: [Suspect]) -> Map<Name, Share> {
  claim every squad: Name {
    result.has(squad) == suspects.any(suspect => suspect.squad == squad)
  }

  var shares = Map<Name, Share>()
  for suspect in suspects {
    shares.get_or_insert(suspect.squad, Share {}).add(suspect.number)
  }

  shares
}
