// Sums the area and the balance moments of a silhouette, with vector instructions.
import ./grid { Grid, row_bytes, side }

// `area` counts the cardboard pixels, and `x` and `y` add up their coordinates. So the balance
// point is at (x / area, y / area).
pub data Moments { area: Int, x: Int, y: Int }

// This says what the sums are. Only the claim on `measure` and the tests use it.
fn measure_plainly(silhouette: Grid) -> Moments {
  var sums = Moments { area: 0, x: 0, y: 0 }
  for y in 0..side {
    for x in 0..side {
      if silhouette.has(x, y) {
        sums.area += 1
        sums.x += x
        sums.y += y
      }
    }
  }

  sums
}

// The grid is summed in bands of eight rows. A band is a line of cells, each 8 pixels square, and
// each cell gets one byte-wide lane of a vector. So an AVX2 instruction works on 256 pixels.
const band_bytes = 8 * row_bytes

// For each half of a byte: how many bits are set, and the sum of their positions in the byte.
// Tables of 16 bytes are read by one shuffle instruction.
const bit_counts: [u8; 16] = [0, 1, 1, 2, 1, 2, 2, 3, 1, 2, 2, 3, 2, 3, 3, 4]
const low_positions: [u8; 16] = [0, 0, 1, 1, 2, 2, 3, 3, 3, 3, 4, 4, 5, 5, 6, 6]
const high_positions: [u8; 16] = [0, 4, 5, 9, 6, 10, 11, 15, 7, 11, 12, 16, 13, 17, 18, 22]

// Returns a cell's area, and its x and y moments about its own top left pixel. A full cell gives
// 64, 224 and 224, so no sum wraps. The wrapping operators only spare the lanes an overflow test.
inline fn measure_cell(band: [u8], column: Size) -> (u8, u8, u8) {
  require band.size == band_bytes, column < row_bytes

  var area: u8 = 0, x: u8 = 0, y: u8 = 0
  for row in reverse 0..8 {
    pixels = band[row * row_bytes + column]
    (low, high) = (Int(pixels & 15), Int(pixels >> 4))
    y = y +% area  // Each row is added once for every row above it, which saves a multiplication.
    area = area +% bit_counts[low] +% bit_counts[high]
    x = x +% low_positions[low] +% high_positions[high]
  }

  (area, x, y)
}

pub simd fn measure(silhouette: Grid) -> Moments {
  tested claim same as measure_plainly

  // A band or a column has 256 cells, and 256 * 224 fits in 16 bits.
  var sums = Moments { area: 0, x: 0, y: 0 }, column_areas = [u16(0); row_bytes]
  for index in 0..side / 8 {
    band = silhouette.bytes[index * band_bytes..(index + 1) * band_bytes]
    var area: u16 = 0, x: u16 = 0, y: u16 = 0
    for column in 0..row_bytes {
      (cell_area, cell_x, cell_y) = measure_cell(band, column)
      column_areas[column] = column_areas[column] +% u16(cell_area)
      area = area +% u16(cell_area)
      x = x +% u16(cell_x)
      y = y +% u16(cell_y)
    }

    sums.area += area
    sums.x += x
    sums.y += Int(y) + 8 * index * area
  }

  for column in 0..row_bytes { sums.x += 8 * column * column_areas[column] }
  sums
}
