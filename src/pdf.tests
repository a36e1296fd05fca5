test "the index leads to every object" {
  page_count = each(1..4)
  var file = List<u8>(), page = Page.new()
  page.circle(vec2(5.0, 5.0), 1.0)
  write(each(Paper.all), page_count, _ => copy page, bytes => file.extend(bytes))

  text = file.utf8() else panic("the file is ASCII")
  lines = text.lines()
  start = lines[lines.size - 2].to_int() else panic("the file ends with the index's position")
  entries = text[start..].lines()
  objects = 4 + 2 * page_count
  expect entries[0] == "xref" and entries[1] == "0 {objects + 1}"
  for number in 1..=objects {
    entry = entries[2 + number]
    expect entry.size == 19
    expect entry[..10].to_int() is some(offset) and text[offset..].starts_with("{number} 0 obj\n")
  }
}

test "text can't close its own brackets" {
  var page = Page.new()
  page.write(vec2(0.0, 0.0), :plain, `a) \(b`)
  expect page.content.contains(`(a\) \\\(b) Tj`)
}

test "an object that the index couldn't point to is refused" {
  var index = Index { end: max_offset }
  _ = index.object("null")
  expect index.object("null") fails TooLarge {}
}
