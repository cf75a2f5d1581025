test "a beat keeps its place when its timer is a little early or late" {
  expect start_time(10.0, each(9.85, 9.91, 9.99)) == 10.0
}

test "a beat is never put in the past, or far in the future" {
  expect start_time(each(-3.0, 0.0, 5.0), 0.0) == 0.09
}
