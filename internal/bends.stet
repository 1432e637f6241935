// Finds the bends in a way, whether each is one corner or a curve of many segments.
import ./angles { Angle, Side, side_of }

// The way has to swing this far to one side, at once or little by little, to count as a bend.
const bend_angle = 45

// How far the way has swung to each side since its last bend. A wobble the other way takes a little
// off a swing, and doesn't end it.
pub type Curve { leftward: Int = 0, rightward: Int = 0, last_bend: Side? = none }

pub fn Curve.new() -> Curve { Curve {} }

// Returns the side of a new bend. More of a swing to the same side is part of the same bend.
pub fn Curve.follow(edit self, angle: Angle) -> Side? {
  @leftward = max(@leftward - angle, 0)
  @rightward = max(@rightward + angle, 0)
  if max(@leftward, @rightward) < bend_angle { return none }

  side = side_of(angle)
  is_new = @last_bend != side
  self = Curve { last_bend: side }
  if is_new { side } else { none }
}
