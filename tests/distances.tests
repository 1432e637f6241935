import directions { Options }

import ./support/helpers { segment, texts }

test "distances are summed before they're rounded" {
  expect texts(List.filled(100, segment("", 0.4, 0))) == ["Head north and go 40 m."]
  expect texts(List.filled(10, segment("", 104.9, 0))) == ["Head north and go 1.0 km."]
  expect texts(List.filled(10, segment("", 126, 0))) == ["Head north and go 1.3 km."]
}

test "distances are given in either kind of units" {
  imperial = Options { units: :imperial }
  expect texts([segment("", 0.2, 0)]) == ["Head north and go less than 1 m."]
  expect texts([segment("", 0.1, 0)], imperial) == ["Head north and go less than 1 ft."]
  expect texts([segment("", 100, 0)], imperial) == ["Head north and go 330 ft."]
  expect texts([segment("", 4_000, 0)], imperial) == ["Head north and go 2.5 mi."]
}
