const half = SizeRule { min_bytes: 1, min_percent: 50 }

test "the first file only has to reach the fixed minimum" {
  expect half.minimum([]) == 1
  expect SizeRule { ..half, min_bytes: 900 }.minimum([1000]) == 900
}

test "the minimum is a share of the median, rounded up" {
  expect half.minimum([101]) == 51
  expect half.minimum([100, 9000]) == 50
  expect half.minimum([9000, 60, 100]) == 50
  expect SizeRule { ..half, min_percent: 0 }.minimum([9000]) == 1
}

test "only the last seven sizes count" {
  expect half.minimum([2, 2, 2, 2, 2, 2, 2, 80, 80, 80]) == 1
  expect half.minimum([2, 2, 2, 2, 2, 2, 2, 80, 80, 80, 80]) == 40
  expect half.minimum([2, 80, 80, 80, 80, 2, 2, 2]) == 40
}
