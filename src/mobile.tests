// Checks a mobile in grams, from the figures alone, without trusting the weights in its sticks.
fn expect_sound(figures: [Figure], stock: Materials, sticks: [Stick]) {
  grams_per_pixel = F64(stock.card_weight) * (0.0254 / 576.0).powi(2)
  grams_per_mm = stock.ten_sticks.map(ten => F64(ten) / F64(10 * stock.stick_length)) else 0.005
  var hung = List<Int>(), weight_below = 0.0
  for level, stick in reverse sticks {
    var weight = F64(stick.length) * grams_per_mm
    var torque = weight * (F64(stick.length) / 2.0 - F64(stick.tie))
    for load in stick.loads {
      load_weight = match load.hanging {
        :creature(index) => F64(figures[index].weight) * grams_per_pixel
        :next_stick => weight_below
      }

      if load.hanging is :creature(index) { hung.push(index) }
      weight += load_weight
      torque += load_weight * F64(load.at - stick.tie)
      expect 0 < load.at < stick.length
    }

    expect (torque / weight).abs() <= 0.5 + 1e-9  // These floats round.
    expect 0 < stick.tie < stick.length <= 300
    expect stick.loads.count(load => load.hanging is :next_stick) == Int(level < sticks.size - 1)
    expect_room_to_turn(figures, stick)
    weight_below = weight
  }

  expect hung.sorted() == List.filled_by(figures.size, index => index)
}

fn expect_room_to_turn(figures: [Figure], stick: Stick) {
  for load in stick.loads {
    :creature(index) = load.hanging else continue
    figure = figures[index]
    expect load.drop - figure.above >= 10
    for other in stick.loads {
      room = (other.at - load.at).abs() - figure.reach
      match other.hanging {
        :creature(neighbor) => expect neighbor == index or room - figures[neighbor].reach >= 10
        :next_stick => expect room >= 10 and other.drop - (load.drop + figure.below) >= 10
      }
    }
  }
}

test "every stick balances, every creature hangs once, and nothing collides" (
  figures: List<Figure>,
  stock: Materials,
  seed: u64,
) {
  expect_sound(figures, stock, arrange(figures, stock, seed))
}

test "the widest creatures fit on skewers, with very uneven weights" {
  figures = List.filled_by(each(1..30), index => {
    Figure { weight: if index % 4 == 0 { 4_000_000 } else { 1 }, reach: 60, above: 30, below: 45 }
  })

  expect_sound(figures, Materials {}, arrange(figures, Materials {}, u64(each(0..5))))
}

test "a creature that's twice as heavy hangs half as far from the tie" {
  stick = Stick.balanced(110, 0, [
    Load { hanging: :creature(0), weight: 2000, at: 10, drop: 30 },
    Load { hanging: :creature(1), weight: 1000, at: 100, drop: 30 },
  ])
  expect stick.tie == 40
}

test "a stick's own weight pulls its tie toward its middle" {
  stick =
    Stick.balanced(100, 3000, [Load { hanging: :creature(0), weight: 1000, at: 10, drop: 30 }])
  expect stick.tie == 40
}

test "a dozen creatures take five sticks" {
  figures = List.filled(12, Figure { weight: 9, reach: 40, above: 9, below: 50 })
  expect arrange(figures, Materials {}, 1).size == 5
}
