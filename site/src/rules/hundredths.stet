// Times are whole hundredths of a second from the moment they're typed, so nothing is ever rounded.

pub const second = 100
pub const minute = 60 * second

// A stopwatch reading or a penalty. A slalom run takes a few minutes, so an hour is a typing slip.
pub type Hundredths = Int where 0 <= it < 60 * minute

// Reads "83.45", "83,45" or "1:23.45". A time with thousandths is refused, and not rounded.
pub fn parse(text: Str) -> Hundredths? {
  (clock, decimals) = text.cut(if text.has(',') { ',' } else { '.' })
  fraction = if decimals is some(digits) { try parse_fraction(digits) } else { 0 }
  Hundredths.of(try parse_seconds(clock) * second + fraction)
}

fn parse_seconds(clock: Str) -> Int? {
  (minutes, some(rest)) = clock.cut(':') else return parse_number(clock)
  seconds = try parse_number(rest)
  if rest.size != 2 or seconds >= 60 { return none }
  try parse_number(minutes) * 60 + seconds
}

fn parse_fraction(digits: Str) -> Int? {
  match digits.size {
    1 => try parse_number(digits) * 10
    2 => parse_number(digits)
    else => none
  }
}

// Any number that's part of a valid time fits in 16 bits, which keeps the sums from overflowing.
fn parse_number(digits: Str) -> Int? { Int(try u16.of(try digits.parse_digits(10))) }

// Slalom results are given in seconds however long they are, as in "104.07".
pub fn show(time: Int) -> Text {
  require time >= 0

  "{time / second}.{(time % second).zero_pad(2)}"
}

// A difference between two times, as in "+1.20" or "−0.04".
pub fn show_signed(difference: Int) -> Text {
  sign = if difference > 0 { "+" } else if difference < 0 { "−" } else { "" }
  "{sign}{show(difference.abs())}"
}

// Penalties are nearly always whole seconds, and are then written without decimals.
pub fn show_short(time: Int) -> Text {
  if time % second == 0 { "{time / second}" } else { show(time) }
}
