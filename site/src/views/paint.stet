// A boat's color and number, which are the same everywhere on the page.
import icons { Icon }
import ../rules/fleet { Crew }
import ../state/water

// This class sets the CSS variable --paint. The colors are in style.css.
pub fn paint_of(crew: Crew) -> HtmlName {
  match crew {
    :ghost => "paint-ghost"
    :paddler(boat) => "paint-{water.color_of(boat)}"
  }
}

pub view Bib(crew: Crew) {
  <span class="bib {paint_of(crew)}">
    match crew {
      :ghost => <Icon name={icons.ghost}/>
      :paddler(boat) => "{boat}"
    }
  </span>
}
