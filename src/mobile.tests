// Checks a mobile in grams, from the figures alone, without trusting the weights in its sticks.
fn expect_sound(figures: [Figure], stock: Materials, sticks: [Stick]) {
  grams_per_pixel = F64(stock.card_weight) * (0.0254 / 576.0).powi(2)
  grams_per_mm = stock.ten_sticks.map(ten => F64(ten) / F64(10 * stock.stick_length)) else 0.005
  var hung = List<Int>(), weight_below = 0.0
  for level, stick in reverse sticks {
    var weight = F64(stick.length) * grams_per_mm
    var torque = weight * (F64(stick.length) / 2.0 - F64(stick.tie))
    for load in stick.loads {
      load_weight = match load.hanging {
        :creature(index) => F64(figures[index].area) * grams_per_pixel
        :next_stick => weight_below
      }

      if load.hanging is :creature(index) { hung.push(index) }
      weight += load_weight
      torque += load_weight * F64(load.at - stick.tie)
    }

    expect (torque / weight).abs() <= 0.5 + 1e-9  // These floats round.
    expect stick.length <= stock.stick_length
    expect_room_for_knots(stick, is_tie_excused: figures.size == 1 or hung.size > 12)
    expect stick.loads.count(load => load.hanging is :next_stick) == Int(level < sticks.size - 1)
    expect_room_to_turn(figures, stick)
    weight_below = weight
  }

  expect hung.sorted() == List.filled_by(figures.size, index => index)
}

fn expect_room_for_knots(stick: Stick, is_tie_excused: Bool) {
  var marks: List<Int> = stick.loads.map(load => Int(load.at))
  expect (marks + [stick.tie]).all(mark => 10 <= mark <= stick.length - 10)
  if not is_tie_excused { marks.push(stick.tie) }
  marks.sort()
  for at in 1..marks.size { expect marks[at] - marks[at - 1] >= 5 }
}

fn expect_room_to_turn(figures: [Figure], stick: Stick) {
  for load in stick.loads {
    :creature(index) = load.hanging else continue
    figure = figures[index]
    expect load.drop - figure.above >= 10
    for other in stick.loads {
      room = (other.at - load.at).abs() - figure.reach
      match other.hanging {
        :creature(neighbor) => expect neighbor == index or room - figures[neighbor].reach >= 10
        :next_stick => expect room >= 10 and other.drop - (load.drop + figure.below) >= 10
      }
    }
  }
}

test "every stick balances, every creature hangs once, and nothing collides" (
  figures: List<Figure>,
  seed: u64,
) {
  expect_sound(figures, Materials {}, arrange(figures, Materials {}, seed))
}

// From a stroke of 74 by 3 mm to a whole box of 88 by 74 mm.
type GrownArea = Int where 110_000 <= it <= creature.max_width * creature.max_height

test "any creatures that could be grown can be hung with any materials" (
  shapes: List<(Figure, GrownArea)>,
  stock: Materials,
  seed: u64,
) {
  figures = shapes.map(((shape, area)) => Figure { ..shape, area })
  expect_sound(figures, stock, arrange(figures, stock, seed))
}

fn figure_of(area: Int, reach: Int) -> Figure { Figure { area, reach, above: 30, below: 45 } }

fn creatures_by_stick(sticks: [Stick]) -> List<List<Int>> {
  sticks.map(stick => {
    var hung = List<Int>()
    for load in stick.loads {
      if load.hanging is :creature(index) { hung.push(index) }
    }

    hung.sorted()
  })
}

test "the widest, lightest and heaviest creatures can be hung on the shortest sticks" {
  stock = Materials { stick_length: 190, ten_sticks: each(0, 300), card_weight: 200 }
  period = each(1, 2, 12)
  count = each(1..15)
  figures = List.filled_by(count, index => {
    figure_of(if (count - 1 - index) % period == 0 { 3_360_000 } else { 110_000 }, 60)
  })

  expect_sound(figures, stock, arrange(figures, stock, 1))
}

test "on sticks of 300 mm or more, creatures hang in order, by twos and threes" {
  stock = Materials { stick_length: each(300, 600), ten_sticks: each(0, 15, 300) }
  sticks = arrange(List.filled(12, figure_of(1_000_000, 60)), stock, 1)
  expect creatures_by_stick(sticks) == [[0, 1], [2, 3, 4], [5, 6], [7, 8, 9], [10, 11]]
}

test "a creature that's too light to hold a short top stick level changes places" {
  stock = Materials { stick_length: 190, ten_sticks: 0 }
  figures = List.filled_by(12, index => figure_of(if index < 2 { 110_000 } else { 1_000_000 }, 45))
  sticks = arrange(figures, stock, 1)
  expect_sound(figures, stock, sticks)
  expect sticks.size <= 7 and not creatures_by_stick(sticks)[0].has(0)
}

test "sticks are added if that's what leaves room for the knots" {
  stock = Materials { stick_length: 190, ten_sticks: 300, card_weight: 200 }
  figures = List.filled(12, figure_of(1_000_000, 60))
  sticks = arrange(figures, stock, 1)
  expect_sound(figures, stock, sticks)
  expect creatures_by_stick(sticks).map(hung => hung.size) == [1, 1, 1, 1, 1, 1, 2, 2, 2]
}

test "the spare length is shared out first, and then tried in each place" {
  expect spacings(2) == [:shared, :all_at(1), :all_at(2), :all_at(0)]
}

test "every order along a stick is tried" {
  pendants = List.filled_by(4, drop => Pendant { hanging: :next_stick, weight: 1, drop, reach: 0 })
  orders = List.filled_by(24, number => reordered(pendants, number).map(pendant => pendant.drop))
  expect Set.of(orders).size == 24 and orders[0] == [0, 1, 2, 3]
  expect [1, 2, 3, 4].map(order_count) == [1, 2, 6, 24]
}

test "the widest creatures fit on skewers, with very uneven weights" {
  figures = List.filled_by(each(1..30), index => {
    figure_of(if index % 4 == 0 { 4_000_000 } else { 1 }, 60)
  })

  expect_sound(figures, Materials {}, arrange(figures, Materials {}, u64(each(0..5))))
}

test "a creature that's twice as heavy hangs half as far from the tie" {
  stick = Stick.balanced(110, 0, [
    Load { hanging: :creature(0), weight: 2000, at: 10, drop: 30, reach: 40 },
    Load { hanging: :creature(1), weight: 1000, at: 100, drop: 30, reach: 40 },
  ])
  expect stick.tie == 40
}

test "a stick's own weight pulls its tie toward its middle" {
  stick = Stick.balanced(100, 3000, [
    Load { hanging: :creature(0), weight: 1000, at: 10, drop: 30, reach: 40 },
  ])
  expect stick.tie == 40
}

test "a dozen creatures take five sticks" {
  figures = List.filled(12, Figure { area: 9, reach: 40, above: 9, below: 50 })
  expect arrange(figures, Materials {}, 1).size == 5
}
