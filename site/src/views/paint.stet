// A boat's color and number, which are the same everywhere on the page.
import ../rules/fleet { Crew }

// This class sets the CSS variable --paint. The colors are in style.css.
pub fn paint_of(crew: Crew) -> HtmlName {
  match crew {
    :ghost => "paint-ghost"
    :paddler(boat) => "paint-{boat.floor_mod(10)}"
  }
}
