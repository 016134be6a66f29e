test heaviest_first {
  []                   => []
  [1.0, 5.0, 3.0]      => [1, 2, 0]
  [2.0, 7.0, 2.0, 7.0] => [1, 3, 0, 2]
  [-0.0, 0.0, -0.0]    => [0, 1, 2]
}

test scale_weights {
  [], :linear, 40, 4                             => []
  [100.0, 25.0, 25.0, 1.0, 0.0], :linear, 40, 4  => [40, 10, 10, 4, 4]
  [100.0, 25.0, 4.0, 0.0], :square_root, 40, 4   => [40, 20, 8, 4]
  [9999.0, 999.0, 9.0, 0.0], :logarithmic, 40, 4 => [40, 30, 10, 4]
  [0.0, 0.0], :logarithmic, 40, 4                => [40, 40]
  [3.0, 2.0], :linear, 10, 1                     => [10, 7]
  [9.0, 1.0], :linear, 4, 4                      => [4, 4]
}

test "extreme weights and scales give sizes in range" {
  growth = each(Growth.all)
  expect scale_weights([F64.max_value(), 5e-324], growth, Int.max_value(), 1)
    == [Int.max_value(), 1]
  expect scale_weights([1e-300, 1e-300, 0.0], growth, 50, 2) == [50, 50, 2]
}

test "sizes never rise, and equal weights get equal sizes" (
  counts: [u8],
  growth: Growth,
  more: u8,
) {
  weights = counts.sorted().reversed().map(count => F64(count))
  sizes = scale_weights(weights, growth, Int(more) + 3, 3)
  for i in 1..weights.size {
    expect 3 <= sizes[i] <= sizes[i - 1]
    if weights[i] == weights[i - 1] { expect sizes[i] == sizes[i - 1] }
  }
}
