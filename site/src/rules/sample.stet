// A made-up club evening, so that a first visit has something to race.
import ./hundredths { Hundredths, second }
import ./race { Race }
import ./run { Mark, Run }

// Each penalty is a gate's number and its seconds.
data Notes { name: Text, splits: List<Hundredths?>, penalties: List<(Int, Int)> = [] }

const evening: List<Notes> = [
  Notes {
    name: "Tom",
    splits: [592, 1296, 2138, 2788, 3467, 4395, 5125, 5900, 6738, 7355, 8157, 8860, 9446],
    penalties: [(5, 2)],
  },
  Notes {
    name: "Inês",
    splits: [573, 1343, 2180, 2782, 3471, 4353, 4926, 5685, 6535, 7204, 7980, 8736, 9380],
    penalties: [(3, 2), (10, 2)],
  },
  Notes {
    name: "Maya",
    splits: [604, 1364, 2256, 2923, 3599, 4466, 5116, 5844, 6668, 7349, 8170, 8969, 9642],
  },
  Notes {
    name: "Kofi",
    splits: [664, 1326, 2218, 2892, 3614, 4535, none, 6000, 6865, 7545, 8360, 9153, 9815],
    penalties: [(11, 2)],
  },
  Notes {
    name: "Freya",
    splits: [669, 1480, 2400, 3064, 3806, 4765, 5483, 6121, 7063, 7843, 8735, 9580, 10263],
  },
  Notes {
    name: "Jun",
    splits: [620, 1379, 2297, 2943, 3587, 4544, 5190, 5987, 6847, 7549, 8315, 9072, 9708],
    penalties: [(9, 50)],
  },
]

pub fn race() -> Race {
  var sample = Race("Sample: Thursday at the weir", 12)
  for i, notes in evening {
    var marks = notes.splits.map(split => Mark { split })
    for (gate, seconds) in notes.penalties { marks[gate - 1].penalty = seconds * second }

    sample.put(Run(i + 1, notes.name, marks)) catch _ { panic("the sample has 12 gates") }
  }

  sample
}
