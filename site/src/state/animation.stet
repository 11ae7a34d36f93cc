import ../geometry/point { ease }

// Calls `draw` on each frame, with a share that eases from 0 toward 1. It returns at once for
// someone who has asked for less motion, so the caller has to draw the end itself.
pub fn play(milliseconds: F64, draw: fn(F64)) {
  if Window.matches_media("(prefers-reduced-motion: reduce)") { return }
  began = await Window.next_frame()
  loop {
    share = (await Window.next_frame() - began) / milliseconds
    if share >= 1.0 { return }
    draw(ease(share))
  }
}
