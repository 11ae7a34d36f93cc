// What the page tests share. The sample's boats are Tom 1, Inês 2, Maya 3, Kofi 4, Freya 5 and
// Jun 6.
import test_tabs { BrowserTab, css }
import ./geometry/point { Point }

pub fn seek(tab: BrowserTab, clock: Int) { tab.type("Race clock", "{clock}") }

// Reads the place from a transform that begins "translate(X Y)".
pub fn place(tab: BrowserTab, selector: Str) -> Point {
  transform = tab.attribute(css(selector), "transform") else panic("it has no transform")
  (x, y) = (transform.strip_prefix("translate(") else "").cut(')').0.cut(' ')
  Point {
    x: x.to_float() else panic("x isn't a number"),
    y: y?.to_float() else panic("y isn't a number"),
  }
}

// The cells of one column of the table in a section of the page, counting from 1.
pub fn column(tab: BrowserTab, section: Str, number: Int) -> Text {
  tab.texts(css(".{section} tbody tr > :nth-child({number})")).join(", ")
}
