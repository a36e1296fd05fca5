import math { pi }
import vectors { vec2 }
import ./helpers { fill_box }
import ./moments
import ./plain { Bitmap }

fn square(left: Int, top: Int, size: Int) -> Grid {
  var pixels = Grid.new()
  fill_box(edit pixels, left, top, left + size, top + size)
  pixels
}

fn eye_at(x: Int, y: Int, punch: Punch) -> Eye { Eye { center: Pixel { x, y }, punch } }

fn can_punch(eyes: [Eye], take pixels: Grid) -> Bool { punch_out(eyes, edit pixels) }

test "an eye is centered on the pixel that has its place" {
  expect Eye.at(vec2(7.0, 9.99), 4) == eye_at(7, 9, 4)
}

test "a punch takes a circle's area, evenly around the eye" {
  punch: Punch = each(3..=6)
  var pixels = square(0, 0, 400)
  whole = moments.measure(pixels)
  expect punch_out([eye_at(150, 210, punch)], edit pixels)

  left = moments.measure(pixels)
  area = whole.area - left.area
  expect (F64(area) / grid.pixels_per_mm.powi(2)).is_near(pi * F64(punch * punch) / 4.0, 0.05)
  expect whole.x - left.x == 150 * area and whole.y - left.y == 210 * area
}

test "an eye needs a millimeter of cardboard on every side, even at the grid's edge" {
  (punch, room) = each((3, 57), (4, 69), (5, 80), (6, 91))
  expect (F64(room) + 0.5) / grid.pixels_per_mm - F64(punch) / 2.0 >= 1.0

  size = 2 * room + 1
  corner = each(0, 500, side - size)
  (dx, dy) = each((0, 0), (-1, 0), (1, 0), (0, -1), (0, 1))
  eye = eye_at(corner + room + dx, corner + room + dy, punch)
  expect can_punch([eye], square(corner, corner, size)) == (dx == 0 and dy == 0)
}

test "two eyes need a millimeter between them" {
  (apart, is_enough) = each((0, false), (100, false), (159, false), (160, true))
  eyes = [eye_at(200, 200, 6), eye_at(200 + apart, 200, 6)]
  expect can_punch(eyes, square(0, 0, 600)) == is_enough
}

test "eyes are punched, or refused, as they would be pixel by pixel" (
  places: [(u8, u8); 2],
  notch: (u8, u8),
  punch: Punch,
) {
  var pixels = square(0, 0, 700)
  notch_left = 2 * Int(notch.0)
  pixels.erase_span(2 * Int(notch.1), notch_left, notch_left + 1)
  eyes = places.map(((x, y)) => eye_at(80 + 2 * Int(x), 80 + 2 * Int(y), punch))

  expected = plain.punch_out(eyes, Bitmap.of(pixels))
  expect punch_out(eyes, edit pixels) == (expected is not none)
  if expected is some(cardboard) { expect Bitmap.of(pixels) == cardboard }
}
