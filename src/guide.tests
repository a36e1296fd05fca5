import ./creature { Figure }
import ./materials { Materials }

// A creature is just over 74 mm tall at most, and its parts above and below the hole are rounded
// up.
const tallest = 76
type Above = Int where 0 <= it <= tallest

// Real mobiles seldom have five long threads in a row, so these creatures are all the tallest.
test "the longest threads end above the footer" (above: Above, seed: u64) {
  figure = Figure { area: 1_000_000, reach: 40, above, below: tallest - above }
  for stick in mobile.arrange(List.filled(30, figure), Materials {}, seed) {
    for load in stick.loads {
      height = max(F64(load.drop) * max_scale, F64(stick.loads.size + 3) * line_height)
      expect picture_top + F64(sticks_per_page) * height < frame.footer_top
    }
  }
}
