const most = Int.max_value()

test "a lower cost comes first, and then fewer units" {
  expect Score.of(2, 1).exceeds(Score.of(1, 1).plus(Score.of(0, most)))
  expect Score.of(1, 6).exceeds(Score.of(3, 2)) and not Score.of(3, 2).exceeds(Score.of(1, 6))
  expect not Score.of(3, 2).exceeds(Score.of(3, 1).plus(Score.of(3, 1)))
  expect Score.of(0, 1).exceeds(Score.zero())
}

test "a cost is exact up to the largest Int, and all larger ones are equally bad" {
  expect Score.of(3, 5).plus(Score.of(0, most)).cost() == 15
  expect Score.of(most - 1, 1).plus(Score.of(1, 1)).cost() == most
  expect Score.of(most, 1).plus(Score.of(1, 1)).cost() is none
  expect Score.of(most, most).cost() is none
  expect not Score.of(most, most).plus(Score.of(most, most)).exceeds(Score.of(most, 2))
}

test "more units than an i128 holds are still counted, and still cost nothing" {
  var many = Score.of(0, most)
  for _ in 0..100 { many = many.plus(many) }

  expect many.cost() == 0 and many.plus(Score.of(0, 1)).exceeds(many)
  expect Score.of(1, 1).exceeds(many)
}
