fn expect_decimal(number: F64) {
  var text = copy "x".bytes
  add_decimal(edit text, number)
  expect text.utf8() == "x{number.to_fixed(3)} "
}

test "a decimal is written as to_fixed would" (number: F64) { expect_decimal(number) }

test "so is one that's at or beside a half" (halves: u32) {
  for count in [Int(halves) % 4_200_000, Int(halves) % 9, 2000 * (side + 1) - Int(halves) % 9] {
    number = F64(count) / 2000.0
    for near in [number, number.nextafter(-1.0), number.nextafter(1e9), -number] {
      expect_decimal(near)
    }
  }
}

test "every coordinate has its numerals" {
  for number in 0..=side {
    var bytes = [u8(0); 16]
    end = ending_line(number).store(edit bytes, spaced(number).store(edit bytes, 0))
    expect bytes[..end].utf8() == "{number} {number} l\n"
    expect digit_count(i32(number)) == "{number}".size
  }
}
