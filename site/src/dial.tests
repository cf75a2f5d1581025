test "the beats go clockwise from the top" {
  expect [0, 1, 3, 6, 9].map(beat => position(beat, 10.0))
    == [(0.0, -10.0), (5.0, -8.7), (10.0, 0.0), (0.0, 10.0), (-10.0, 0.0)]
}
