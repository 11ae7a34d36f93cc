// How a figure is marked when it rests on an estimate.
import ../rules/figure { Figure }

// This goes before the figure.
pub view About(figure: Figure) {
  if figure.is_estimate {
    <span class="about"><span class="sr-only">"about "</span><span aria-hidden="true">"≈"</span></span>
  }
}
