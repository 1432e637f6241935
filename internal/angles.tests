test "an angle is measured the short way around" {
  expect angle_between(350, 10) == 20
  expect angle_between(10, 350) == -20
  expect angle_between(0, 180) == 180 and angle_between(180, 0) == 180
}

test "a heading may be any number" {
  expect angle_between(0, each(-90, 270, 630)) == -90
  expect angle_between(Int.min_value(), Int.max_value()) == 15
}

test "something to the east is on the right going north, and on the left going south" {
  expect position_of(0, 90) == :beside(:right)
  expect position_of(180, 90) == :beside(:left)
  expect position_of(90, 90) == :ahead
  expect position_of(270, 90) == :behind
}

test "the side agrees with a cross product on the map" {
  for facing in 0..360 by 7 {
    for bearing in 0..360 {
      (f, b) = (F64(facing).to_radians(), F64(bearing).to_radians())
      leftward = f.sin() * b.cos() - f.cos() * b.sin()
      position = position_of(facing, bearing)
      expect (position == :beside(:left)) == (leftward > 0.35)
      expect (position == :beside(:right)) == (leftward < -0.35)
    }
  }
}
