// Instructions for small screens.
import random

import directions { Destination, Instruction, Options, Phrases, Segment }

import ./support/ground { Ground, facing_after, last_name, ways_out }
import ./support/helpers { numbered, point_by, ride, segment, texts, with_exit, with_landmarks }
import ./support/random_routes { random_options, random_route, with_rides, with_signs }

fn within(limit: Size?) -> Options { Options { characters_per_instruction: limit } }

fn college_walk() -> List<Segment> {
  [
    with_landmarks(
      [("the old gymnasium", 20, 90), ("the well", 199, 270)],
      segment("College Walk", 200, 0),
    ),
    segment("Mill Lane", 50, 270, [0]),
  ]
}

test "the earliest sentences are left out until the text fits" {
  (gymnasium, well) =
    (" Look for the old gymnasium on your right.", " Look for the well on your left.")
  cases: List<(Size?, Text)> = [
    (none, gymnasium + well),
    (114, gymnasium + well),
    (113, well),
    (71, ""),
  ]
  for (limit, rest) in cases {
    expect numbered(college_walk(), within(limit)) == [
      "0..1 Head north on College Walk and go 200 m.{rest}",
      "1..2 Turn left onto Mill Lane and go 50 m. That brings you to your destination.",
    ]
  }
}

test "separators are counted, in code points" {
  separator = each(" | ", " • ")
  words = Phrases.english().reworded([(:separator, separator)])
  expect directions.describe(college_walk(), words, within(74))[0].text
    == "Head north on College Walk and go 200 m.{separator}Look for the well on your left."
  expect directions.describe(college_walk(), words, within(73))[0].text
    == "Head north on College Walk and go 200 m."
}

test "the first sentence and the arrival stay, even if they don't fit" {
  route = [
    with_landmarks(
      [("the hut", 10, 90), ("the old fire tower", 250, 270)],
      segment("Ridge Trail", 300, 0),
    ),
    segment("Fox Path", 100, 60),
  ]

  (limit, middle) = each(
    (140, "The way bends right. On the way it becomes Fox Path. "),
    (120, "On the way it becomes Fox Path. "),
    (0, ""),
  )

  lake = Destination { name: "the lake", bearing: 60 }
  expect numbered(route, Options { ..within(limit), destination: lake }) == [
    "0..2 Head north on Ridge Trail and go 400 m. {middle}You will then find the lake ahead of you.",
  ]
}

test "a period in a name doesn't end a sentence" {
  route = [
    with_landmarks([("St. Anne's Hall", 30, 90)], segment("St. Mary's Walk", 60, 0)),
    segment("Oak Ave.", 40, 0),
    segment("", 10, 90, [0]),
  ]

  expect numbered(route, within(100))[0]
    == "0..2 Head north on St. Mary's Walk and go 100 m. On the way it becomes Oak Ave."
}

test "an accented letter is one character" {
  route = [
    with_landmarks([("the café", 10, 0)], segment("Allée Émile", 30, 90)),
    segment("", 10, 180, [90]),
  ]

  expect numbered(route, within(69))[0]
    == "0..1 Head east on Allée Émile and go 30 m. Look for the café on your left."
  expect numbered(route, within(68))[0] == "0..1 Head east on Allée Émile and go 30 m."
}

test "a landmark that's left out isn't replaced by one that would fit" {
  route = [
    with_landmarks([("the gym", 10, 90), ("the old observatory", 80, 270)], segment("", 90, 0)),
    segment("", 50, 270, [0]),
  ]

  expect numbered(route, Options { ..within(60), landmarks_per_instruction: 1 })[0]
    == "0..1 Head north and go 90 m."
}

test "a count and a corner's warning stay, since the next turn can't be found without them" {
  route = [
    segment("", 5, 90),
    segment("", 5, 0),
    segment("", 5, 0, [270]),
    segment("", 5, 320, [50]),
  ]

  expect numbered(route)[0].contains("The way bends left.")
  expect numbered(route, within(0)) == [
    "0..3 Head east and go 15 m. The next turn is at a junction, not a corner. "
      + "Go past the first opening on your left.",
    "3..4 Bear left and go 5 m. That brings you to your destination.",
  ]
}

test "a ride is always told, whether or not the way on comes before it" {
  (exits, way_on): (List<Int>, Str) = each(([0], "Turn left. "), ([], ""))
  route = [
    segment("", 14, 0),
    ride(:elevator, :up, "floor 3", segment("", 0, 270, exits)),
    point_by("the desk", 0),
    segment("", 30, 90),
  ]

  (told, desk) = ("{way_on}Take the elevator up to floor 3.", "Look for the desk on your left.")
  full = "{told} Step out. {desk}"
  expect numbered(route, within(full.size))[1] == "1..3 {full}"
  expect numbered(route, within(full.size - 1))[1] == "1..3 {told} {desk}"
  expect numbered(route, within(0))[1] == "1..3 {told}"
}

const ash = segment("Ash", 100, 0)
const elm = segment("Elm", 100, 0)

test "a change of name stays where the old name turns off further on" {
  (exit, middle) = each(("Ash", "On the way it becomes Elm. "), ("Fir", ""))
  route = [ash, elm, with_exit(exit, 45, with_landmarks([("the well", 50, 270)], elm))]
  expect numbered(route, within(80))
    == ["0..3 Head north on Ash and go 300 m. {middle}That brings you to your destination."]
}

test "all the changes of name stay, and the other sentences still go earliest first" {
  route = [
    with_landmarks([("the hut", 10, 90)], ash),
    segment("Mill Lane", 100, 0),
    with_landmarks([("the well", 50, 270)], elm),
    with_exit(" mill\u{a0}lane", 90, elm),
    segment("Oak", 100, 0),
    segment("", 5, 90, [0]),
  ]

  start = "Head north on Ash and go 500 m. On the way it becomes Mill Lane. "
    + "On the way it becomes Elm."
  with_well = "{start} Look for the well on your left. On the way it becomes Oak."
  expect texts(route, within(with_well.size))[0] == with_well
  expect texts(route, within(with_well.size - 1))[0] == "{start} On the way it becomes Oak."
}

test "only an exit that's passed, with a name that the instruction has left, keeps them" {
  (route, is_kept): (List<Segment>, Bool) = each(
    ([ash, elm, segment("", 5, 0), with_exit("Ash", 90, elm)], true),
    ([ash, elm, with_exit("Ash", 90, ash)], true),
    ([ash, elm, ash, with_exit("Ash", 90, ash)], false),
    ([ash, elm, with_exit("Elm", 90, elm)], false),
    ([ash, with_exit("Elm", 90, ash), elm], false),
    ([ash, elm, with_exit("Ash", 180, elm)], false),
    ([ash, elm, with_exit("Ash", 0, segment("Oak", 5, 90))], false),
    ([segment("", 5, 0), elm, with_exit("", 90, elm)], false),
    ([segment("Ash", 5, 180), segment("Oak", 5, 0), elm, with_exit("Ash", 90, elm)], false),
  )

  expect texts(route, within(0)).join(" ").contains("it becomes Elm") == is_kept
}

test "a name isn't left by being spelled in another case" {
  route = [
    ash,
    segment("ASH", 100, 0),
    segment("", 10, 0),
    with_exit("Ash", 90, segment("ash", 100, 0)),
    elm,
  ]

  expect numbered(route, within(0))
    == ["0..5 Head north on Ash and go 410 m. That brings you to your destination."]
  expect numbered(route + [with_exit("aSh", 90, elm)], within(0)) == [
    "0..6 Head north on Ash and go 510 m. On the way it becomes Elm. "
      + "That brings you to your destination.",
  ]
}

test "a winding way is told at its first bend, and is left out from there" {
  route = [
    with_landmarks([("the hut", 5, 90)], segment("Ash", 10, 0)),
    segment("Elm", 10, 90),
    with_landmarks([("the well", 5, 270)], segment("Elm", 10, 0)),
    segment("Elm", 10, 90),
  ]

  start = "0..4 Head north on Ash and go 40 m."
  rest = "On the way it becomes Elm. Look for the well on your left. "
    + "That brings you to your destination."
  expect numbered(route) == ["{start} Look for the hut on your right. The way winds. {rest}"]
  expect numbered(route, within(130)) == ["{start} {rest}"]
}

// Says whether an instruction passes an exit with a name that it was on earlier and has left.
fn passes_old_name(given: [Segment], instruction: Instruction) -> Bool {
  ground = Ground(given)
  stretch = ground.stretch_of(instruction)
  for at in 1..stretch.size {
    for way in ways_out(facing_after(stretch[at - 1]), stretch[at]) {
      if way.is_route or way.name == "" or way.name == last_name(stretch[..at]) { continue }
      if stretch[..at].any(segment => segment.name == way.name) { return true }
    }
  }

  false
}

// Shortens a text as a reader would, by striking out a sentence and counting again.
fn struck_out(take sentences: List<Text>, keeps_names: Bool, separator: Str, limit: Int) -> Text {
  var spare: List<Str> = ["The way ", "Look for ", "Step out."]
  if not keeps_names { spare.push("On the way it becomes ") }
  while sentences.join(separator).char_list().size > limit {
    at = sentences.find_where(text => spare.any(words => text.starts_with(words))) else break
    _ = sentences.remove(at)
  }

  sentences.join(separator)
}

test "a limit strikes out the earliest spare sentences, and changes nothing else" (seed: u64) {
  var rng = random.new(seed)
  level = random_route(edit rng)
  options = random_options(edit rng)
  separator = ["", " ", " • "][rng.below(3)]
  words = Phrases.english().reworded([(:separator, separator)])
  in_lines = Phrases.english().reworded([(:separator, "\n")])
  for route in [level, with_rides(edit rng, level), with_signs(edit rng, level)] {
    full = directions.describe(route, in_lines, options) catch e {
      limited = Options { ..options, characters_per_instruction: 0 }
      expect directions.describe(route, words, limited) fails e
      continue
    }

    // Each text is tried at just the size that it shrinks to, and at one less.
    sentences = full.map(instruction => instruction.text.lines().map(line => Text(line)))
    keeps_names = full.map(instruction => passes_old_name(route, instruction))
    for own in 0..full.size {
      size = struck_out(sentences[own], keeps_names[own], separator, rng.below(250)).char_count()
      for limit in [size, size - 1] {
        limited = Options { ..options, characters_per_instruction: limit }
        expect directions.describe(route, words, limited)
          == List.filled_by(full.size, at => Instruction {
            ..full[at],
            text: struck_out(sentences[at], keeps_names[at], separator, limit),
          })
      }
    }
  }
}
