// Where one boat gained and lost time against another.

// A boat's time as it leaves the start, each gate and the finish, with the penalties so far. So
// "gate" 0 is the start here, and the finish follows the last gate.
pub type Checkpoints = List<Int?>

// The water between two gates at which both boats were timed. That's one section, unless a split
// is missing. `lead` is the first boat's at the end of it, and `gained` is how much that grew.
pub data Stretch { from: Size, key to: Size, gained: Int, lead: Int }

pub fn stretches(first: [Int?], second: [Int?]) -> List<Stretch> {
  require first.size == second.size

  // Every lead comes from two recorded times, and no gate that has both is left out.
  claim every stretch in result {
    0 < stretch.to < first.size and lead_at(first, second, stretch.to) == stretch.lead
  }

  claim every gate in 1..first.size {
    lead_at(first, second, gate) is none or any stretch in result { stretch.to == gate }
  }

  // They run downstream from the start, and each begins where the one before it ended.
  claim every i, stretch in result {
    stretch.from < stretch.to and stretch.from == if i == 0 { 0 } else { result[i - 1].to }
  }

  // A gain is how much less time the first boat took over that water, whatever came before.
  claim if first.size > 0 and lead_at(first, second, 0) == 0 {
    every stretch in result {
      time_through(first, stretch) is some(ours)
        and time_through(second, stretch) is some(theirs)
        and stretch.gained == theirs - ours
    }
  }

  // No time goes astray: the gains and losses so far always add up to the lead.
  claim every i, stretch in result { result[..i + 1].sum(it => it.gained) == stretch.lead }

  var found = List<Stretch>(), from: Size = 0, lead_before = 0
  for to in 1..first.size {
    invariant lead_before == found.sum(it => it.gained)

    (some(ours), some(theirs)) = (first[to], second[to]) else continue
    lead = theirs - ours
    found.push(Stretch { from, to, gained: lead - lead_before, lead })
    (from, lead_before) = (to, lead)
  }

  found
}

spec fn lead_at(first: [Int?], second: [Int?], gate: Int) -> Int? {
  try second[gate] - try first[gate]
}

spec fn time_through(times: [Int?], stretch: Stretch) -> Int? {
  try times[stretch.to] - try times[stretch.from]
}
