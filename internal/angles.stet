// Compass headings, and what they look like to someone who is facing a given way.

// Degrees clockwise from north. Any number will do, so -90, 270 and 630 are all west.
pub type Heading = Int

// Degrees from straight ahead. The left is negative, and 180 is straight behind.
pub type Angle = Int where -180 < it <= 180

pub type Side = left | right
pub type Position = ahead | beside(Side) | behind

// Something this close to the line of travel doesn't look as if it's on either side.
pub const straight_limit = 20

// Returns how far someone who is facing one way has to turn in order to face another.
pub fn angle_between(facing: Heading, target: Heading) -> Angle {
  claim (facing + result - target).floor_mod(360) == 0
  claim result == relative(facing, target)

  clockwise = (target.floor_mod(360) - facing.floor_mod(360)).floor_mod(360)
  if clockwise > 180 { clockwise - 360 } else { clockwise }
}

// The same angle, for claims.
pub spec fn relative(facing: Int, target: Int) -> Int {
  claim -180 < result <= 180

  clockwise = (target - facing).floor_mod(360)
  if clockwise <= 180 { clockwise } else { clockwise - 360 }
}

pub fn side_of(angle: Angle) -> Side {
  if angle < 0 { :left } else { :right }
}

// Returns where a traveler sees something that lies at a compass bearing from them.
pub fn position_of(facing: Heading, bearing: Heading) -> Position {
  spec clockwise = (bearing - facing).floor_mod(360)

  claim (result == :beside(:right)) == (20 < clockwise < 160)
  claim (result == :behind) == (160 <= clockwise <= 200)
  claim (result == :beside(:left)) == (200 < clockwise < 340)

  angle = angle_between(facing, bearing)
  if angle.abs() <= straight_limit { return :ahead }
  if angle.abs() >= 180 - straight_limit { return :behind }
  :beside(side_of(angle))
}

// Walking a path the other way puts whatever was on the left on the right.
pub proof fn sides_swap_on_the_way_back(out: Heading, back: Heading, bearing: Heading) {
  require (back - out).floor_mod(360) == 180
  claim (position_of(out, bearing) == :beside(:left))
    == (position_of(back, bearing) == :beside(:right))
}
