// Where the trees and the rocks stand. The seeds are fixed, so they stay put between visits.
import math { pi }
import random
import ./point { Point, Pose }
import ./river { Frame, River }

pub data Prop { pose: Pose, size: F64, shade: Int }

pub fn Prop.transform(self) -> Text { "{@pose.transform()} scale({@size.to_fixed(2)})" }

// Trees keep back from the water, to leave room for the gates' numbers.
pub fn trees(frame: Frame, river: River) -> List<Prop> {
  var dice = random.new(7), wood = List<Prop>()
  for _ in 0..900 {
    at = Point { x: dice.float() * frame.width, y: dice.float() * frame.height }
    if wood.any(tree => tree.pose.at.distance_to(at) < 24.0) { continue }
    if river.points.any(it => it.distance_to(at) < river.width) { continue }
    pose = Pose { at, heading: dice.float() - 0.5 }
    wood.push(Prop { pose, size: 0.7 + dice.float() * 0.7, shade: dice.below(3) })
  }

  wood
}

pub fn rocks(river: River) -> List<Prop> {
  var dice = random.new(3)
  List.filled_by(170, i => {
    bank = (0.5 + dice.float() * 0.07) * if i % 2 == 0 { 1.0 } else { -1.0 }
    at = river.pose(dice.float() * F64(river.points.size), across: bank).at
    pose = Pose { at, heading: dice.float() * 2.0 * pi }
    Prop { pose, size: 0.4 + dice.float() * 0.7, shade: dice.below(3) }
  })
}
