test "a longer distance is rounded more coarsely" {
  expect round(0.499, :metric) == :meters(0)
  expect round(0.5, :metric) == :meters(1)
  expect round(17.4, :metric) == :meters(17)
  expect round(22.499, :metric) == :meters(20)
  expect round(22.5, :metric) == :meters(25)
  expect round(104.999, :metric) == :meters(100)
  expect round(994.999, :metric) == :meters(990)
  expect round(995, :metric) == :tenths_of_km(10)
  expect round(12_349, :metric) == :tenths_of_km(123)
}

test "feet and miles are rounded from the exact length" {
  expect round(0.1, :imperial) == :feet(0)
  expect round(3.048, :imperial) == :feet(10)
  expect round(100, :imperial) == :feet(330)
  expect round(304.8, :imperial) == :tenths_of_mile(2)
  expect round(16_093.44, :imperial) == :tenths_of_mile(100)
}

test "the longest length doesn't overflow" {
  longest = Meters.units(Int.max_value())
  expect round(longest, :metric) == :tenths_of_km(92_233_720_368_548)
  expect round(longest, :imperial) is :tenths_of_mile(_)
}
