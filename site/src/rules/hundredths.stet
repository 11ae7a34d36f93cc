// Times are whole hundredths of a second from the moment they're typed, so nothing is ever rounded.

pub const second = 100
pub const minute = 60 * second
pub const hour = 60 * minute

// A stopwatch reading or a penalty. A slalom run takes a few minutes, so an hour is a typing slip.
pub type Hundredths = Int where 0 <= it < hour

// Reads "83.45", "83,45" or "1:23.45". A time with thousandths is refused, and not rounded.
pub fn parse(text: Str) -> Hundredths? {
  claim never panics

  (clock, decimals) = text.cut(if text.has(',') { ',' } else { '.' })
  fraction = if decimals is some(digits) { try parse_fraction(digits) } else { 0 }
  Hundredths.of(try parse_seconds(clock) * second + fraction)
}

fn parse_seconds(clock: Str) -> Int? {
  (minutes, some(rest)) = clock.cut(':') else return parse_number(clock)
  seconds = try parse_number(rest)
  if rest.size != 2 or seconds >= 60 { return none }
  try parse_number(minutes) * 60 + seconds
}

fn parse_fraction(digits: Str) -> Int? {
  match digits.size {
    1 => try parse_number(digits) * 10
    2 => parse_number(digits)
    else => none
  }
}

// Any number that's part of a valid time fits in 16 bits, which keeps the sums from overflowing.
fn parse_number(digits: Str) -> Int? { Int(try u16.of(try digits.parse_digits(10))) }

// Slalom results are given in seconds however long they are, as in "104.07".
pub fn show(time: Int) -> Text {
  require time >= 0

  "{time / second}.{(time % second).zero_pad(2)}"
}

// A difference between two times, as in "+1.20" or "−0.04".
pub fn show_signed(difference: Int) -> Text {
  sign = if difference > 0 { "+" } else if difference < 0 { "−" } else { "" }
  "{sign}{show(difference.abs())}"
}

// Penalties are nearly always whole seconds, and are then written without decimals.
pub fn show_short(time: Int) -> Text {
  if time % second == 0 { "{time / second}" } else { show(time) }
}

// Opening a run and saving it again, or sharing it, mustn't move a time by even a hundredth.
pub proof fn a_time_reads_back(time: Hundredths) {
  claim parse(show(time)) == time
  claim parse(show_short(time)) == time
}

pub proof fn a_gain_is_never_shown_as_a_loss(time: Hundredths) {
  require time > 0
  claim show_signed(time) == "+{show(time)}" and show_signed(-time) == "−{show(time)}"
}

pub proof fn seconds_are_read_exactly(seconds: Size, rest: Size) {
  require seconds < 3600 and rest < 100
  claim parse("{seconds}") == seconds * 100
  claim parse("{seconds}.{rest.zero_pad(2)}") == seconds * 100 + rest
  claim parse("{seconds},{rest.zero_pad(2)}") == seconds * 100 + rest
  claim if rest < 10 { parse("{seconds}.{rest}") == seconds * 100 + rest * 10 }
}

pub proof fn minutes_are_read_exactly(minutes: Size, seconds: Size, rest: Size) {
  require minutes < 60 and seconds < 60 and rest < 100
  claim parse("{minutes}:{seconds.zero_pad(2)}.{rest.zero_pad(2)}")
    == minutes * 6000 + seconds * 100 + rest

  spec clock = "{minutes}:{seconds.zero_pad(2)}"
  prove parse_seconds(clock) == minutes * 60 + seconds
  prove not clock.has('.') and not clock.has(',')
  prove parse_fraction(rest.zero_pad(2)) == rest
  spec text = "{minutes}:{seconds.zero_pad(2)}.{rest.zero_pad(2)}"
  prove not text.has(',')
  prove text.cut('.').0 == clock and text.cut('.').1 == rest.zero_pad(2)
}

pub proof fn thousandths_are_refused(seconds: Size, rest: Size) {
  claim parse("{seconds}.{rest.zero_pad(3)}") is none
}
