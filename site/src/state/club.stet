// The race that's on show.
import ../rules/sample

pub var race = sample.race()
