// Which of the page's colors a boat wears.

pub const color_count = 10

pub fn usual_color(boat: Int) -> Int { boat.floor_mod(color_count) }

// A color for each boat. It's their usual one, unless an earlier boat has that.
pub fn distinct_colors(boats: [Int]) -> List<Int> {
  require boats.size <= color_count
  claim never panics
  claim result.size == boats.size and every color in result { 0 <= color < color_count }
  claim are_distinct(result)

  usual = boats.map(usual_color)
  var colors = List<Int>(), free = List.filled_by(color_count, color => Int(color))
  for own in usual {
    invariant are_distinct(colors) and are_distinct(free)

    // A color that has been given out is never free again.
    invariant every color in free { not colors.has(color) }

    // A boat that has to change doesn't take the color of one that's still to come.
    at = free.find_min_by(color => (color != own, usual.has(color)))
      else panic("there's a color for each boat")
    colors.push(free.remove(at))
  }

  colors
}

spec fn are_distinct(colors: [Int]) -> Bool {
  every later in 0..colors.size {
    every earlier in 0..later { colors[earlier] != colors[later] }
  }
}

expect distinct_colors([2, 12, 22, 10]) == [2, 1, 3, 0]
