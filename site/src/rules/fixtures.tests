import ./hundredths
import ./race { Race }
import ./run { Mark, Run }

// Makes a run from words such as "10.5 ?+2 31", where ? is a missing split and +2 is a penalty.
pub fn timed(boat: Int, words: Str) -> Run {
  var marks = List<Mark>()
  for word in words.split(' ') {
    (split, penalty) = word.cut('+')
    marks.push(Mark {
      split: hundredths.parse(split),
      penalty: hundredths.parse(penalty else "0") else panic("that isn't a penalty"),
    })
  }

  Run(boat, "Boat {boat}", marks)
}

// Makes runs from rows such as "Ana/K1/10+2 20", and numbers their boats from 1.
pub fn entered(rows: [Text]) -> List<Run> {
  List.filled_by(rows.size, i => {
    cells = rows[i].split('/').list()
    Run(i + 1, cells[0], timed(1, cells[2]).marks, class: cells[1])
  })
}

// What happened in one leg of a generated run, and whether the split at its end was caught. The
// last leads to the finish, which isn't a gate, so its penalty is ignored.
pub data Effort { took: u8, penalty: u8, is_caught: Bool }

pub fn paddled(boat: Int, efforts: [Effort]) -> Run {
  var marks = List<Mark>(), clock = 0
  for effort in efforts {
    clock += Int(effort.took) + 1
    marks.push(Mark { split: if effort.is_caught { clock } else { none }, penalty: effort.penalty })
  }

  marks[marks.size - 1].penalty = 0
  Run(boat, "Boat {boat}", marks)
}

// The boats are numbered from 1.
pub fn race_of(runs: [Str], untimed: [Int] = []) -> Race {
  var race = Race("Test race", timed(1, runs[0]).marks.size - 1)
  for i, words in runs { race.put(timed(i + 1, words)) }
  for gate in untimed { race.set_timed(gate, false) }

  race
}

// Ben is quicker than Ana, but for his penalty.
pub const ana_and_ben = """
  Paddler,Gate 1,Penalty 1,Finish
  Ana,30.00,,45.00
  Ben,33.33,2,44.44
  """

// Four gates, of which only gate 2 is timed.
pub const few_splits = """
  Paddler,Penalty 1,Gate 2,Penalty 2,Penalty 3,Penalty 4,Finish
  Ana,2,18.50,,,,50.00
  Ben,,21.00,,2,,48.00
  Cleo,,,,,,49.00
  Dev,2,18.00,2,,,47.50
  """

// Ben and Cleo have splits to estimate, and Dev stopped at gate 1.
pub const missed_splits = """
  Paddler,Gate 1,Penalty 1,Gate 2,Penalty 2,Gate 3,Penalty 3,Finish
  Ana,10.00,,30.00,,40.00,,50.00
  Ben,9.00,,,2,42.00,,52.00
  Cleo,,,,,,,60.00
  Dev,12.00,,,,,,
  """

// Gate 1 is untimed, and Ben has no time at gate 2.
pub const missed_after_untimed = """
  Paddler,Penalty 1,Gate 2,Penalty 2,Finish
  Ana,,20.00,,30.00
  Ben,2,,,36.00
  """

// Ana and Cleo have opposite paces, and Ben has only a finish.
pub const two_paces = """
  Paddler,Class,Gate 1,Penalty 1,Finish
  Ana,K1,10.00,,30.00
  Ben,K1,,,36.00
  Cleo,C1,20.00,,30.00
  """

// Boats 1 to 9. Gate 1 is untimed.
pub const three_classes = """
  Paddler,Class,Penalty 1,Gate 2,Penalty 2,Finish
  Ana,K1,,20.00,,50.00
  Ben,K1,2,19.00,,48.00
  Cleo,K1,,22.00,,53.00
  Ana,C1,,24.00,,58.00
  Dev,C1,,18.50,,
  ana,k1,50,21.00,,48.00
  Ben,K1,,19.50,,52.50
  Cleo,K1,,,,53.10
  Eli,,,,,55.00
  """

// Fifteen paddlers of two runs each, on 22 timed gates. K1 has boats 1 to 4, 11 to 14, 21 and 22.
// Boat 3 is level with boat 1, but for losing 0.50 to gate 2, 2.00 to gate 4, and a 50 at gate 9.
pub fn championship() -> Race {
  names =
    "Ana,Ben,Cleo,Dev,Eli,Maximiliane Featherstonehaugh,Gus,Hana,Inês,Jun,Kofi,Lea,Maya,Noor,Oli"
  var race = Race("Club championship", 22)
  for boat in 1..=30 {
    var marks = List<Mark>(), clock = 0
    for gate in 1..=23 {
      clock += match (boat, gate) {
        (3, 2) => 450
        (3, 4) => 600
        (1 | 3, _) => 400
        else => 360 + boat * gate * 37 % 127
      }

      marks.push(Mark { split: clock, penalty: if (boat, gate) == (3, 9) { 5000 } else { 0 } })
    }

    paddler = (boat - 1) / 2
    class = match paddler {
      0 | 1 | 5 | 6 | 10 => "K1"
      2 | 3 | 4 | 7 | 8 => "C1"
      else => "K1W"
    }

    race.put(Run(boat, names.split(',').list()[paddler], marks, class: class))
  }

  race
}

// This is just as an older page wrote it, when it saved in :local.
pub const older_logbook = `{"entries":[{"id":2,"race":{"title":"Monday","gates":1,"runs":[{"boat":1,"name":"Ana","marks":[{"split":1111,"penalty":200},{"split":2222,"penalty":0}]}],"next_boat":2}},{"id":3,"race":{"title":"Friday","gates":1,"runs":[],"next_boat":1}}],"last_opened":2,"next_id":4}`
