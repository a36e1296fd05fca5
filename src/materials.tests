test "ten inches square of the usual cardboard weighs 29.0322 g, as 5,806.44 mm of stick does" {
  stock = Materials { stick_length: each(190, 300, 599) }
  expect stock.weigh_card(100 * 5760 * 5760) == stock.weigh_stick(580_644)
}

test "sticks that weren't weighed are 5 g per meter, with no rounding" {
  expect Materials {}.weigh_stick(7) == Materials { ten_sticks: 15 }.weigh_stick(7)
  expect Materials { stick_length: 191 }.ten_sticks_centigrams() == 955
  expect Materials { ten_sticks: 0 }.weigh_stick(300) == 0
}
