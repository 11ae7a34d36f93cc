// Where on the water a boat is drawn. A pose is its bow's, since that's what stops the clock.
import math { pi }
import ../rules/fleet { Boat }
import ../rules/hundredths { second }
import ../rules/voyage { position_at }
import ./point { Point, Pose, ease, unit }
import ./river { River, pool_steps }

pub const boat_length = 52.0

// The first boat has the middle of the river, and the rest fan out on each side in turn.
pub fn lanes(boats: Size) -> List<F64> {
  List.filled_by(boats, i => {
    side = if i % 2 == 0 { 1.0 } else { -1.0 }
    side * 0.36 * F64((i + 1) / 2) / F64(max(boats / 2, 2))
  })
}

pub fn bow(boat: Boat, clock: Int, river: River, across: F64) -> Pose {
  step = river.step_at(boat.progress(clock))
  match position_at(boat.legs, clock) {
    :paddling(_, _) => river.pose(step, across: across)
    :in_eddy(leg, elapsed) => {
      eddy = eddy_at(river, leg + 1, across)
      spinning(river.pose(step, across: across), eddy, elapsed, boat.legs[leg].eddy)
    }
    :at_rest => river.pose(step + glide(clock - (boat.total else clock)), across: across)
  }
}

pub fn cockpit(pose: Pose) -> Point { pose.at - unit(pose.heading) * (boat_length / 2.0) }

// An eddy lies just above its gate, toward the nearer bank.
pub fn eddy_at(river: River, gate: Int, across: F64) -> Point {
  cockpit(river.at_gate(gate, across: across + 0.16.copysign(across)))
}

// The boat makes a whole number of turns, so that it leaves the eddy facing downstream.
fn spinning(entry: Pose, eddy: Point, elapsed: Int, penalty: Int) -> Pose {
  turns = max(1, penalty / (2 * second))
  heading = entry.heading + 2.0 * pi * F64(turns * elapsed) / F64(penalty)
  center = cockpit(entry).toward(eddy, ease(F64(min(elapsed, penalty - elapsed)) / 50.0))
  Pose { at: center + unit(heading) * (boat_length / 2.0), heading }
}

// After the finish a boat drifts ever more slowly, so the pool keeps them in their order.
fn glide(since_finish: Int) -> F64 {
  F64(pool_steps) * 0.85 * F64(since_finish) / F64(since_finish + 6 * second)
}
