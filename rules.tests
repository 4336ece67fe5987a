import ./events { at }

test "the distance limit is an inclusive circle" {
  limits = Limits { time: 0, distance: 5 }
  expect limits.is_near(at(0, 10, 10), 13, 6)
  expect limits.is_near(at(0, 10, 10), 5, 10)
  expect not limits.is_near(at(0, 10, 10), 14, 14)
  expect not limits.is_near(at(0, 10, 10), 15, 11)
}

test "distances are exact from one end of the coordinates to the other" {
  limits = Limits { time: 0, distance: u32.max_value() }
  (low, high) = (i32.min_value(), i32.max_value())
  expect limits.is_near(at(0, low, 0), high, 0)
  expect not limits.is_near(at(0, low, 0), high, 1)
  expect not limits.is_near(at(0, low, low), high, high)
}

test "an event is kept while one could still arrive exactly at the limit" {
  limits = Limits { time: 10, distance: 0 }
  expect not limits.is_expired(100, 110)
  expect limits.is_expired(100, 111)
  expect not limits.is_expired(100, 0)
}

test "only the end of the other stream expires the latest event under the longest limit" {
  latest = Int.max_value()
  limits = Limits { time: Int.max_value(), distance: 0 }
  expect not limits.is_expired(latest, latest)
  expect limits.is_expired(latest, end_of_time)
}
