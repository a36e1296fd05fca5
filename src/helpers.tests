// Slow and obvious ways to make and inspect grids, for the tests of several modules.
import ./grid { Grid }

pub fn fill_box(edit pixels: Grid, left: Int, top: Int, right: Int, bottom: Int) {
  for y in top..bottom { pixels.fill_span(y, left, right) }
}

// Erases all that can be reached from one pixel by steps up, down, left and right, and sees whether
// anything is left.
pub fn is_connected(take pixels: Grid) -> Bool {
  first = pixels.first_pixel() else return false
  var waiting = Deque<(Int, Int)>()
  waiting.push_back((first.x, first.y))
  while waiting.pop_front() is some((x, y)) {
    if not pixels.has(x, y) { continue }
    pixels.flip_span(y, x, x + 1)
    for next in [(x - 1, y), (x + 1, y), (x, y - 1), (x, y + 1)] { waiting.push_back(next) }
  }

  pixels.first_pixel() is none
}
