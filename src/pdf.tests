import ./helpers { corners_of, disc_at, outline_of }
import ./sketch { Sketch }

test "the index leads to every object" {
  page_count = each(1..4)
  var file = List<u8>(), page = Page.new()
  page.circle(vec2(5.0, 5.0), 1.0)
  write(each(Paper.all), page_count, _ => copy page, bytes => file.extend(bytes))

  text = file.utf8() else panic("the file is ASCII")
  lines = text.lines()
  start = lines[lines.size - 2].to_int() else panic("the file ends with the index's position")
  entries = text[start..].lines()
  objects = 4 + 2 * page_count
  expect entries[0] == "xref" and entries[1] == "0 {objects + 1}"
  for number in 1..=objects {
    entry = entries[2 + number]
    expect entry.size == 19
    expect entry[..10].to_int() is some(offset) and text[offset..].starts_with("{number} 0 obj\n")
  }
}

test "text can't close its own brackets" {
  var page = Page.new()
  page.write(vec2(0.0, 0.0), :plain, `a) \(b`)
  expect page.content.contains(`(a\) \\\(b) Tj`)
}

test "an object that the index couldn't point to is refused" {
  var file = File { passed_on: max_offset }
  file.add_object("null", _ => {})
  expect file.add_object("null", _ => {}) fails TooLarge {}
}

test "a polygon has a line for each corner, wherever the pieces end" (padding: u8, stride: u8) {
  var pixels = helpers.draw(Sketch { strokes: [[disc_at(1000.2, 1000.2, 1000.0)]] })
  line = Frozen.of(outline_of(edit pixels) else panic("a disc is whole"))

  var page = Page.new(), expected = " ".repeat(padding)
  page.content.extend(expected)
  for skip in [1, 1 + Int(stride) % 3, 1 + Int(stride)] {
    page.polygon(line, skip)
    for at, run in corners_of(line).chunks(skip).list() {
      expected.add("{run[0].0} {run[0].1} {if at == 0 { "m" } else { "l" }}\n")
    }

    expected.add("s\n")
  }

  var file = File {}, bytes = List<u8>()
  file.add_page_content("", page, piece => bytes.extend(piece))
  file.finish(piece => bytes.extend(piece))
  expect bytes.size > piece_size
  expect bytes.starts_with("1 0 obj\n<< /Length {expected.size} >>\nstream\n{expected}\nendstream")
}
