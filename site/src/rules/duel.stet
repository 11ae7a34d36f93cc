// Where one boat gained and lost time against another.
import ./figure { Figure }

// The water between two gates at which both boats have a time, recorded or estimated. `lead` is the
// first boat's at the end of it, and `gained` is how much that grew.
pub data Stretch { from: Size, key to: Size, gained: Figure, lead: Figure }

pub fn stretches(first: [Figure?], second: [Figure?]) -> List<Stretch> {
  require first.size == second.size

  // Every lead comes from the two boats' times, and no gate that has both is left out.
  claim every stretch in result {
    0 < stretch.to < first.size and lead_at(first, second, stretch.to) == stretch.lead.time
  }

  claim every gate in 1..first.size {
    lead_at(first, second, gate) is none or any stretch in result { stretch.to == gate }
  }

  // They run downstream from the start, and each begins where the one before it ended.
  claim every i, stretch in result {
    stretch.from < stretch.to and stretch.from == if i == 0 { 0 } else { result[i - 1].to }
  }

  // A gain is how much less time the first boat took over that water, whatever came before.
  claim if first.size > 0 and lead_at(first, second, 0) == 0 {
    every stretch in result {
      time_through(first, stretch) is some(ours)
        and time_through(second, stretch) is some(theirs)
        and stretch.gained.time == theirs - ours
    }
  }

  // A figure is marked just if one of the times that it comes from is an estimate.
  claim every stretch in result {
    stretch.lead.is_estimate == is_estimated_at(first, second, stretch.to)
      and stretch.gained.is_estimate
        == (stretch.lead.is_estimate
          or (stretch.from > 0 and is_estimated_at(first, second, stretch.from)))
  }

  // No time goes astray: the gains and losses so far always add up to the lead.
  claim every i, stretch in result {
    result[..i + 1].sum(it => it.gained.time) == stretch.lead.time
  }

  var found = List<Stretch>(), from: Size = 0, lead_before = Figure { time: 0 }
  for to in 1..first.size {
    invariant lead_before.time == found.sum(it => it.gained.time)

    (some(ours), some(theirs)) = (first[to], second[to]) else continue
    lead = theirs.minus(ours)
    found.push(Stretch { from, to, gained: lead.minus(lead_before), lead })
    (from, lead_before) = (to, lead)
  }

  found
}

spec fn lead_at(first: [Figure?], second: [Figure?], gate: Int) -> Int? {
  try second[gate]?.time - try first[gate]?.time
}

spec fn is_estimated_at(first: [Figure?], second: [Figure?], gate: Int) -> Bool {
  first[gate]?.is_estimate == true or second[gate]?.is_estimate == true
}

spec fn time_through(times: [Figure?], stretch: Stretch) -> Int? {
  try times[stretch.to]?.time - try times[stretch.from]?.time
}
