// Says which way to set off.
import ./angles { Heading }

pub type Compass = north | northeast | east | southeast | south | southwest | west | northwest

pub data Departure { toward: Compass }

pub fn depart(heading: Heading) -> Departure { Departure { toward: Compass.all[octant(heading)] } }

// Returns the nearest of eight directions, counting clockwise from 0.
fn octant(heading: Heading) -> Int {
  claim 0 <= result < 8 and angles.angle_between(result * 45, heading).abs() <= 22

  (heading.floor_mod(360) + 22) / 45 % 8
}
