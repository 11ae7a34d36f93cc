// How a figure is marked when it rests on an estimate.
import ../rules/figure { Figure }
import ../rules/hundredths { show_signed }

// A lead or a gain, as a screen reader says it.
pub fn spoken(figure: Figure) -> Text {
  "{if figure.is_estimate { "about " } else { "" }}{show_signed(figure.time)}"
}

// In HTML, this goes before the figure and serves for both.
pub view About(figure: Figure) {
  if figure.is_estimate {
    <span class="about">
      <span class="sr-only">"about "</span><span aria-hidden="true">"≈"</span>
    </span>
  }
}
