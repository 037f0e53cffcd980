fn loss(sent: [(PositiveAmount, Cost)], back: [(PositiveAmount, Cost)]) -> Usd {
  on_payments(Lists {
    sent: sent.map(((amount, usd)) => Item { amount, usd }),
    back: back.map(((amount, usd)) => Item { amount, usd }),
  })
}

test "the earliest sums are counted first, on either side" {
  expect loss([(100, 130)], [(80, 100), (80, 160), (80, 999)]) == -10
  expect loss([(80, 100), (80, 160), (80, 999)], [(100, 130)]) == 10
}

test "half a cent of a share is rounded up, on either side" {
  expect loss([(2, 0.01)], [(1, 0)]) == 0.01 and loss([(2.001, 0.01)], [(1, 0)]) == 0
  expect loss([(1, 0)], [(2, 0.01)]) == -0.01 and loss([(1, 0)], [(2.001, 0.01)]) == 0
}

test "a share of the largest charge is exact" {
  largest: (PositiveAmount, Cost) = (999_999_999_999.999, 9_999_999_999_999.99)
  expect loss([(999_999_999_999.998, 0)], [largest]) == -9_999_999_999_999.98
}
