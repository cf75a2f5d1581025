test "a beat keeps its place when its timer is early or a little late" {
  expect start_time(10.0, each(5.0, 9.85, 9.91, 9.99)) == 10.0
}

test "a beat is never put in the past" { expect start_time(each(-3.0, 0.0), 0.0) == 0.09 }
