// Writes the numbers that make up nearly all of a PDF, by looking their digits up.
import ./grid { Edge, side }

// Up to seven bytes of text, with the first in the low bits, and their count in the top three.
// All eight bytes are stored at once, and the next numeral overwrites those that don't count.
pub data Numeral { packed: u64 }

pub inline fn Numeral.size(self) -> Int { Int(@packed >> 61) }

// Stores the numeral at `at`, and returns where it ends.
pub inline fn Numeral.store(self, edit bytes: [u8], at: Size) -> Size {
  require at + 8 <= bytes.size

  bytes.store_le64(at, @packed)
  at + @size()
}

fn table_of(ending: Str) -> [Numeral; side + 1] {
  var numerals = [Numeral { packed: 0 }; side + 1]
  for number in 0..=side {
    text = "{number}{ending}"
    numerals[number].packed = text.bytes.load_le64_padded() | (u64(text.size) << 61)
  }

  numerals
}

const spaced_table = table_of(" ")
const line_table = table_of(" l\n")

// Returns the number and a space.
pub inline fn spaced(number: Edge) -> Numeral { spaced_table[number] }

// Returns the number and the PDF operator that draws a line.
pub inline fn ending_line(number: Edge) -> Numeral { line_table[number] }

pub inline fn digit_count(number: i32) -> i32 {
  1 + i32(number >= 10) + i32(number >= 100) + i32(number >= 1000)
}

// Adds the number with three decimal places, and a space. PDF has no exponents, so a float can't be
// printed in the usual way.
pub fn add_decimal(edit text: List<u8>, number: F64) {
  // Multiplying may round, but if that decides which way the last digit goes, it gives a half.
  scaled = number * 1000.0
  rounded = (scaled + 0.5).to_int(1, 1000 * side + 999)
  if rounded is some(thousandths) and F64(thousandths) - scaled < 0.5 {
    // The decimals are looked up with a 1 before them, which is then turned into the point.
    (whole, decimals) = (spaced(thousandths / 1000), spaced(1000 + thousandths % 1000))
    start = text.size
    text.put_le64(whole.packed)
    text.truncate(start + whole.size() - 1)
    text.put_le64(decimals.packed ^ u64('1' ^ '.'))
    text.truncate(start + whole.size() + 4)
  } else {
    text.extend("{number.to_fixed(3)} ")
  }
}
