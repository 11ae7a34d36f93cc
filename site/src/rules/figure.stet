// A time that knows whether it rests on an estimate, as does all that's worked out from it.
import ./hundredths { show_signed }

pub data Figure { time: Int, is_estimate: Bool = false }

pub fn Figure.minus(self, other: Figure) -> Figure {
  Figure { time: @time - other.time, is_estimate: @is_estimate or other.is_estimate }
}

// A lead or a gain, as it's drawn on the chart.
pub fn Figure.signed(self) -> Text { "{if @is_estimate { "≈" } else { "" }}{show_signed(@time)}" }

// A boat's checkpoints, with any estimates among them.
pub type Timeline = List<Figure?>

pub fn without_estimates(checkpoints: [Int?]) -> Timeline {
  claim result.size == checkpoints.size
  claim every gate, found in result {
    found?.time == checkpoints[gate] and found?.is_estimate != true
  }

  checkpoints.map(checkpoint => checkpoint.map(time => Figure { time }))
}
