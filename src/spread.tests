import ./units { max_amount }

test spread {
  300, [1_000, 2_000]  => [100, 200]
  100, [500, 500, 500] => [33, 33, 34]
  2, [1, 0, 1, 1, 0]   => [0, 0, 1, 1, 0]
  7, [3, 4]            => [3, 4]
  0, [0, 0]            => [0, 0]
  0, []                => []
}

test "the largest amounts don't overflow" {
  costs: List<Amount> = List.filled(1_000, max_amount)
  expect spread(1_000 * max_amount, costs) == costs
}
