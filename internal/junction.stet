// Chooses the words that pick out one way from all those that leave a junction.
import ./angles { Angle, Position, Side, side_of, straight_limit }
import ./names { is_named, is_same_name }

// A way out of a junction, as it looks to someone who has just arrived.
pub data Way { angle: Angle, name: Text = "" }

pub type Sharpness = slight | square | sharp

// A way's place among several, counting from 1 at the left.
pub data Rank { from_left: Int, among: Int }

pub type Choice =
  | straight
  | turn(Side, Sharpness)  // The only way on that side.
  | turn_at_end(Side)      // The same, where there's no way ahead.
  | fork(Side)             // One of two ways ahead.
  | gentler(Side)          // One of two ways on that side.
  | sharper(Side)
  | ranked(Rank)  // One of all the ways out, where nothing shorter is clear.
  | around
  | named_straight  // With these, another way has the same heading, and only the name differs.
  | named_turn(Side, Sharpness)
  | named_around

// Any way at less than this angle could be taken for the way ahead.
pub const ahead_limit = 45

// Two ways that are less than this far apart are easily confused.
pub const clear_gap = 30

// Returns none if nothing tells the way apart from one of the others. Without `may_say_end`, a turn
// with no way ahead is a plain one.
pub fn choose(way: Way, others: [Way], may_say_end: Bool = true) -> Choice? {
  claim if result is some(choice) { singles_out(choice, way, others) }
  claim if result is some(:turn_at_end(_)) { may_say_end }

  // The words for any other way never fit one that leads straight back, even if it isn't listed.
  claim if result is some(choice) and way.angle != 180 and others.all(other => other.angle != 180) {
    not fits(choice, way.name, Way { ..way, angle: 180 }, others + [way])
  }

  claim if result is none {
    any other in others { other.angle == way.angle }
  }

  claim if result is none and is_named(way.name) {
    any other in others {
      is_same_name(way.name, other.name) and look_alike(way.angle, other.angle)
    }
  }

  if others.any(other => other.angle == way.angle) { return choose_by_name(way, others) }
  if way.angle == 180 { return :around }

  is_contested_ahead = is_ahead(way) and others.any(other => is_ahead(other))
  choice = if is_contested_ahead {
    choose_at_fork(way, others)
  } else {
    choose_turn(way, others, may_say_end)
  }

  choice else :ranked(rank(way, others))
}

pub fn rank(way: Way, others: [Way]) -> Rank {
  Rank { from_left: others.count(other => other.angle < way.angle) + 1, among: others.size + 1 }
}

// Says whether a choice's words could be followed at a corner that has no other way out.
pub fn suits_corner(choice: Choice, corner: Side) -> Bool {
  match choice {
    :turn(side, _) | :turn_at_end(side) | :named_turn(side, _) => side == corner

    // These speak of several ways.
    :fork(_) | :gentler(_) | :sharper(_) | :ranked(_) => false

    // These aren't turns to either side.
    :straight | :around | :named_straight | :named_around => false
  }
}

fn choose_at_fork(way: Way, others: [Way]) -> Choice? {
  // A third way just outside the fork would look like part of it.
  if others.count(other => is_in_fork(other)) != 1 { return none }
  rival = try others.first_where(other => is_ahead(other))
  :fork(if way.angle < rival.angle { :left } else { :right })
}

fn choose_turn(way: Way, others: [Way], may_say_end: Bool) -> Choice? {
  :beside(side) = position(way) else return :straight
  if others.any(other => not is_on(other, side) and is_close(other, way)) { return none }

  if others.first_where(other => is_on(other, side)) is some(rival) {
    if others.count(other => is_on(other, side)) > 1 { return none }
    return if way.angle.abs() < rival.angle.abs() { :gentler(side) } else { :sharper(side) }
  }

  sharpness = sharpness_of(way.angle)
  is_end = sharpness == :square and others.all(other => sharpness_of(other.angle) != :slight)
  if is_end and may_say_end { :turn_at_end(side) } else { :turn(side, sharpness) }
}

fn choose_by_name(way: Way, others: [Way]) -> Choice? {
  has_namesake = others.any(other => {
    is_same_name(way.name, other.name) and could_be_at(other, position(way))
  })

  if has_namesake or not is_named(way.name) { return none }
  match position(way) {
    :ahead => :named_straight
    :beside(side) => :named_turn(side, sharpness_of(way.angle))
    :behind => :named_around
  }
}

fn could_be_at(way: Way, place: Position) -> Bool {
  if place == :ahead { is_ahead(way) } else { position(way) == place }
}

// Even a very sharp turn leaves on one side of the way in, so only 180 is behind.
fn position(way: Way) -> Position {
  if way.angle.abs() <= straight_limit { return :ahead }
  if way.angle == 180 { :behind } else { :beside(side_of(way.angle)) }
}

fn sharpness_of(angle: Angle) -> Sharpness {
  if angle.abs() < 60 { :slight } else if angle.abs() <= 120 { :square } else { :sharp }
}

fn is_on(way: Way, side: Side) -> Bool { position(way) == :beside(side) }

pub fn is_ahead(way: Way) -> Bool { way.angle.abs() < ahead_limit }

// Says whether a way looks like part of a fork, when there's another way ahead.
pub fn is_in_fork(way: Way) -> Bool { way.angle.abs() < ahead_limit + clear_gap }

pub fn is_close(a: Way, b: Way) -> Bool { (a.angle - b.angle).abs() < clear_gap }

// Says that a choice is true of a way, and that it fits none of the others even if it's read
// loosely.
pub spec fn singles_out(choice: Choice, way: Way, others: [Way]) -> Bool {
  ways = others + [way]
  fits(choice, way.name, way, ways)
    and has_sharpness(choice, way.angle.abs())
    and every other in others { not fits(choice, way.name, other, ways) }
}

spec fn has_sharpness(choice: Choice, degrees: Int) -> Bool {
  match choice {
    :straight | :named_straight => degrees <= 20
    :turn(_, :slight) | :named_turn(_, :slight) => degrees < 60
    :turn(_, :square) | :named_turn(_, :square) | :turn_at_end(_) => 60 <= degrees <= 120
    :turn(_, :sharp) | :named_turn(_, :sharp) => degrees > 120
    else => true
  }
}

// Says whether a traveler who hears a choice and a name could take a way, out of all those that
// they see. It reads the words loosely: "bear left" and "turn sharp left" both fit any way on the
// left. But words about the junction, such as "at the end" or "of the two", have to be true of it.
pub spec fn fits(choice: Choice, name: Str, way: Way, ways: [Way]) -> Bool {
  match choice {
    :straight => looks_ahead(way)
    :turn(side, _) => looks_on(side, way)
    :turn_at_end(side) => looks_on(side, way) and every other in ways { not looks_ahead(other) }
    :fork(side) => looks_ahead(way) and ways.count(looks_ahead) == 2 and every other in ways {
      if looks_ahead(other) {
        if side == :left { way.angle <= other.angle } else { way.angle >= other.angle }
      }
    }

    :gentler(side) => is_one_of_two(side, way, ways) and every other in ways {
      if looks_on(side, other) { way.angle.abs() <= other.angle.abs() }
    }

    :sharper(side) => is_one_of_two(side, way, ways) and every other in ways {
      if looks_on(side, other) { way.angle.abs() >= other.angle.abs() }
    }

    :ranked(place) => place.among == ways.size
      and place.from_left == ways.count(other => other.angle < way.angle) + 1
    :around => way.angle == 180
    :named_straight => looks_ahead(way) and is_same_name(name, way.name)
    :named_turn(side, _) => looks_on(side, way) and is_same_name(name, way.name)
    :named_around => way.angle == 180 and is_same_name(name, way.name)
  }
}

spec fn is_one_of_two(side: Side, way: Way, ways: [Way]) -> Bool {
  looks_on(side, way) and ways.count(other => looks_on(side, other)) == 2
}

// Says that ways at two angles are both ahead, both on one side, or both straight back.
pub spec fn look_alike(a: Int, b: Int) -> Bool {
  (-45 < a < 45 and -45 < b < 45)
    or (a < -20 and b < -20)
    or (20 < a < 180 and 20 < b < 180)
    or a == b
}

pub spec fn looks_ahead(way: Way) -> Bool { -45 < way.angle < 45 }

pub spec fn leads_onward(way: Way) -> Bool { -75 < way.angle < 75 }

pub spec fn looks_on(side: Side, way: Way) -> Bool {
  if side == :left { way.angle < -20 } else { 20 < way.angle < 180 }
}
