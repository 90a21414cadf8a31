fn blamed(shares: [(Size, Money)], unexplained: Money = 0) -> Explanation {
  Explanation { shares: shares.map(((step, amount)) => Share { step, amount }), unexplained }
}

test "each correction is blamed for its own part" {
  expect explain(100, [100, 150, 150, 400]) == blamed([(0, 50), (2, 250)])
  expect explain(400, [400, 150, 0]) == blamed([(0, -250), (1, -150)])
}

test "a change that was reversed isn't blamed" {
  expect explain(100, [100, 300, 100]) == blamed([])
  expect explain(100, [100, 300, 100, 250]) == blamed([(2, 150)])
}

test "a loss that was partly made good is blamed on the loss" {
  expect explain(500, [500, 0, 200]) == blamed([(0, -300)])
}

test "what payroll has caught up with isn't blamed, even if that's only a part" {
  expect explain(150, [100, 150, 400]) == blamed([(1, 250)])
  expect explain(200, [500, 0]) == blamed([(0, -200)])
}

test "a payment that was wrong all along is unexplained" {
  expect explain(0, [100]) == blamed([], 100)
  expect explain(90, [100, 150]) == blamed([(0, 50)], 10)
}

test "shares are numbered from the step that the dues begin at" {
  expect explain(100, [100, 150, 150, 400], first_step: 3) == blamed([(3, 50), (5, 250)])
}
