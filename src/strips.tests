import ./creature { Figure }
import ./materials { Materials, StickLength }

test "every strip is whole on one page, in order, and each tick is on one of its pieces" (
  figures: List<Figure>,
  stick_length: StickLength,
  seed: u64,
) {
  sticks = mobile.arrange(figures, Materials { stick_length }, seed)
  var next = 0
  for sheet in sheets(sticks) {
    expect next == sheet.first and sheet.first < sheet.end
    expect sticks[sheet.first..sheet.end].sum(stick => pieces_of(stick).size) <= rows_per_page
    next = sheet.end
  }

  expect next == sticks.size
  for stick in sticks {
    pieces = pieces_of(stick)
    expect stick.length > 300 or pieces.size <= 2
    expect pieces[..pieces.size - 1].all(piece => piece.to - piece.from >= 132)
    for mark in stick.loads.map(load => Int(load.at)) + [stick.tie] {
      expect pieces.count(piece => piece.from + 3 < mark < piece.to - 3) == 1
    }
  }
}

test "four labels fit on the shortest piece, however their ticks crowd" {
  (first, step) = (each(4, 60, 110), each(0, 5))
  starts = label_starts(List.filled_by(4, at => first + at * step), 132)
  expect starts[0] >= 1 and starts[3] + label_width <= 132
  for at in 1..4 { expect starts[at] - starts[at - 1] >= label_width }
}

test "a label only leaves its tick to make room" {
  expect label_starts([10, 60, 150, 182], 186) == [9, 59, 128, 157]
}
