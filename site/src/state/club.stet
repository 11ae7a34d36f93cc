// The race that's on show.
import ../rules/fleet
import ../rules/ghost { Ghost }
import ../rules/sample

pub var race = sample.race()

pub live ideal = Ghost.of(@race)
pub live boats = fleet.launch(@race)
