// The pages to cut out. Their layout fits both A4 and Letter paper.
import vectors { vec2 }
import ./creature { Creature }
import ./design { Design }
import ./eyes { Eye, Punch }
import ./frame { margin }
import ./grid { Pixel, pixels_per_mm }
import ./hole
import ./pdf { Page }
import ./sketch { Disc, Marking, Point }

const columns = 2
const per_page = 6
const first_cell = vec2(margin, 19.0)
const cell_size = vec2(93.0, 83.0)
const label_height = 7.0

pub fn page_count(design: Design) -> Size { design.creatures.size.ceil_div(per_page) }

// With a punch, there are two kinds of circle, and they're told apart without color.
fn instructions(punch: Punch?) -> Text {
  if punch is some(mm) {
    "Cut along the outlines. Punch dashed eyes with a {mm} mm punch. Pierce crossed circles. A gray cross is a balance point."
  } else {
    "Cut along the black lines and punch the red circles. A gray cross is a balance point."
  }
}

pub fn draw_page(design: Design, number: Size) -> Page {
  var page = Page.new()
  frame.draw_header(edit page, instructions(design.punch))

  first = number * per_page
  for slot, beast in design.creatures[first..].first_items(per_page) {
    cell = first_cell + cell_size.times(vec2(F64(slot % columns), F64(slot / columns)))
    middle = cell + vec2(cell_size.x, cell_size.y - label_height) * 0.5
    bounds = beast.outline.bounds
    center = vec2(F64(bounds.left + bounds.right), F64(bounds.top + bounds.bottom)) * 0.5
    with_pixels(edit page, center, middle, (edit pixels) => draw_template(edit pixels, beast))

    baseline = middle.y + (F64(bounds.bottom) - center.y) / pixels_per_mm + 5.0
    page.write(vec2(middle.x - 11.0, baseline), :heading, design.creature_label(first + slot))
  }

  page
}

// Lets `draw` work in a creature's pixels, with the one at `anchor` put at `place` on the page.
fn with_pixels(edit page: Page, anchor: Point, place: Point, draw: fn(edit Page)) {
  scale = 1.0 / pixels_per_mm
  page.within(place - anchor * scale, scale, draw)
}

// A pixel's coordinates name its top left corner, but its weight is at its center.
const half_pixel = vec2(0.5, 0.5)

fn center_of(pixel: Pixel) -> Point { vec2(F64(pixel.x), F64(pixel.y)) + half_pixel }
fn hole_center(beast: Creature) -> Point { center_of(beast.hole.center) }
fn radius_of(eye: Eye) -> F64 { F64(eye.punch) / 2.0 * pixels_per_mm }

// Draws a finished creature, with its hole at the origin.
pub fn draw_hanging(edit page: Page, beast: Creature) {
  with_pixels(edit page, hole_center(beast), vec2(0.0, 0.0), (edit pixels) => {
    draw_creature(edit pixels, beast, corner_step: 16)
    for eye in beast.punched_eyes { pixels.circle(center_of(eye.center), radius_of(eye)) }
  })
}

// A template needs every corner of the outline, but a small picture can skip most of them.
fn draw_creature(edit page: Page, beast: Creature, corner_step: pdf.Stride) {
  page.pen(:gray, 0.25 * pixels_per_mm)
  for marking in beast.markings { draw_marking(edit page, marking) }

  page.pen(:black, 0.35 * pixels_per_mm)
  page.polygon(beast.outline, corner_step)
}

fn draw_template(edit page: Page, beast: Creature) {
  draw_creature(edit page, beast, corner_step: 1)
  for eye in beast.punched_eyes {
    page.pen(:black, 0.2 * pixels_per_mm)
    page.dashed_circle(center_of(eye.center), radius_of(eye))
  }

  sums = beast.hole.sums_left
  balance_point = vec2(F64(sums.x), F64(sums.y)) * (1.0 / F64(sums.area)) + half_pixel

  // A circle with a cross in it would pass for the thread's hole.
  if not is_in_spot_or_eye(beast, balance_point) {
    page.pen(:gray, 0.2 * pixels_per_mm)
    draw_cross(edit page, balance_point, 1.2 * pixels_per_mm)
  }

  page.pen(:red, 0.2 * pixels_per_mm)
  page.circle(hole_center(beast), F64(hole.radius))
  draw_cross(edit page, hole_center(beast), 2.0 * pixels_per_mm)
}

fn is_in_spot_or_eye(beast: Creature, point: Point) -> Bool {
  beast.punched_eyes.any(eye => (point - center_of(eye.center)).length() <= radius_of(eye))
    or beast.markings.any(marking => {
      marking.feature is :spot | :eye
        and (point - marking.disc.center).length() <= marking.disc.radius
    })
}

fn draw_cross(edit page: Page, center: Point, arm: F64) {
  for offset in [vec2(arm, 0.0), vec2(0.0, arm)] { page.line(center - offset, center + offset) }
}

fn draw_marking(edit page: Page, marking: Marking) {
  Disc { center, radius } = marking.disc
  match marking.feature {
    :eye => for share in [1.0, 0.4] { page.circle(center, radius * share) }
    :smile => page.arc(center, radius, quarters: 2)
    :spot => page.circle(center, radius)
  }
}
