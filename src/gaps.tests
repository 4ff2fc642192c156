import vectors { vec3 }

fn end(north: F64, error: F64) -> End {
  End { offset: vec3(0.0, north, 0.0), variance: error * error }
}

test "two ends disagree only past three times the root of their summed variances" {
  expect worst([end(0.0, 3.0), end(15.0, 4.0)]) is none
  expect worst([end(0.0, 3.0), end(15.01, 4.0)])
    == Gap { earlier: 0, later: 1, width: 15.01, allowance: 15.0 }
}

test "two ends can disagree though each agrees with the first" {
  expect worst([end(8.0, 3.0), end(0.0, 3.0), end(16.0, 4.0)])?.width == 16.0
}

test "the worst gap is the most metres over, and not the widest or the most times over" {
  found = worst([end(0.0, 0.01), end(1.0, 0.01), end(10.0, 2.0), end(100.0, 33.0)])
  expect found?.earlier == 0 and found?.later == 2
}
