fn sum_of(fractions: [(Int, Int)]) -> Share {
  var share = Share.zero()
  for (part, whole) in fractions { share = share.plus(part, whole) }
  share
}

test "a share is the same however it's made up" {
  expect sum_of([(2, 6), (2, 2)]).compare(sum_of([(5, 6), (1, 2)])) == 0
  expect sum_of(List.filled(300, (1, 300))).compare(sum_of([(1, 1)])) == 0
}

test "the least difference counts" {
  most = Int.max_value()
  common = List.filled(each(0, 1, 40), (most - 1, most))
  (smaller, larger) = (sum_of(common + [(1, most)]), sum_of([(1, most - 1)] + common))
  expect (smaller.compare(larger), larger.compare(smaller)) == (-1, 1)
}
