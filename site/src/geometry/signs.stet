// Where the gates' numbers stand, and the banners at the start and the finish.
import ./point { Point }
import ./river { River }

pub data Sign { at: Point, width: F64, height: F64 }

pub fn banner(river: River, gate: Int) -> Sign {
  Sign { at: river.beside(gate, 0.88), width: 66.0, height: 24.0 }
}

// `bank` is -1 for the left bank, and 1 for the right.
pub fn board(river: River, gate: Int, bank: F64) -> Sign {
  Sign { at: river.at_gate(gate, across: 0.7 * bank).at, width: 24.0, height: 22.0 }
}

const clearance = 8.0

fn Sign.crowds(self, other: Sign) -> Bool {
  (@at.x - other.at.x).abs() < (@width + other.width) / 2.0 + clearance
    and (@at.y - other.at.y).abs() < (@height + other.height) / 2.0 + clearance
}

// A number stands on the left bank unless it would be crowded there, as it is inside a bend.
pub fn bank_for(river: River, gate: Int) -> F64 {
  own = board(river, gate, -1.0)
  for other in 0..=river.legs {
    sign = if 0 < other < river.legs { board(river, other, -1.0) } else { banner(river, other) }
    if other != gate and own.crowds(sign) { return 1.0 }
  }

  -1.0
}
