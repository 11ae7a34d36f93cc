// Where one boat gained and lost time against another.

// A boat's time as it leaves the start, each gate and the finish, with the penalties so far. So
// "gate" 0 is the start here, and the finish follows the last gate.
pub type Checkpoints = List<Int?>

// The water between two gates at which both boats were timed. That's one section, unless a split
// is missing. `lead` is the first boat's at the end of it, and `gained` is how much that grew.
pub data Stretch { from: Size, key to: Size, gained: Int, lead: Int }

pub fn stretches(first: [Int?], second: [Int?]) -> List<Stretch> {
  require first.size == second.size

  // Every lead comes from two recorded times, and no gate that has both is left out.
  claim every stretch in result {
    0 < stretch.to < first.size and lead_at(first, second, stretch.to) == stretch.lead
  }

  claim every gate in 1..first.size {
    lead_at(first, second, gate) is none or any stretch in result { stretch.to == gate }
  }

  // No time goes astray: the gains and losses so far always add up to the lead.
  claim every i, stretch in result { result[..i + 1].sum(it => it.gained) == stretch.lead }

  var found = List<Stretch>(), from: Size = 0, lead_before = 0
  for to in 1..first.size {
    invariant lead_before == found.sum(it => it.gained)

    (some(ours), some(theirs)) = (first[to], second[to]) else continue
    lead = theirs - ours
    found.push(Stretch { from, to, gained: lead - lead_before, lead })
    (from, lead_before) = (to, lead)
  }

  found
}

spec fn lead_at(first: [Int?], second: [Int?], gate: Int) -> Int? {
  try second[gate] - try first[gate]
}
