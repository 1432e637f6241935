fn choice_at(angle: Angle, others: [Angle]) -> Choice? {
  choose(Way { angle }, others.map(other => Way { angle: other }))
}

fn ranked(from_left: Int, among: Int) -> Choice { :ranked(Rank { from_left, among }) }

test "the only way on its side is a plain turn" {
  expect choice_at(-90, [0, 90]) == :turn(:left, :square)
  expect choice_at(50, [0]) == :turn(:right, :slight)
  expect choice_at(30, [-90]) == :turn(:right, :slight)
  expect choice_at(175, [-175]) == :turn(:right, :sharp)
  expect choice_at(20, [-45, 90]) == :straight
  expect choice_at(180, [0]) == :around
}

test "a junction with no way ahead is the end" {
  expect choice_at(-90, [90]) == :turn_at_end(:left)
  expect choose(Way { angle: -90 }, [Way { angle: 90 }], may_say_end: false)
    == :turn(:left, :square)
  expect choice_at(-90, [59]) == :turn(:left, :square)
}

test "two ways ahead are a fork, even if both lean to one side" {
  expect choice_at(-20, [20]) == :fork(:left)
  expect choice_at(10, [40, -90]) == :fork(:left)
  expect choice_at(40, [10, -90]) == :fork(:right)
}

test "two ways on one side are the gentler and the sharper" {
  expect choice_at(-60, [-120, 0]) == :gentler(:left)
  expect choice_at(-120, [-60, 0]) == :sharper(:left)
  expect choice_at(91, [90, -90]) == :sharper(:right)
}

test "a crowded junction is counted from the left" {
  expect choice_at(0, [30, -30]) == ranked(2, 3)
  expect choice_at(90, [130, 0, 50]) == ranked(3, 4)
  expect choice_at(-30, [0, -50]) == ranked(2, 3)
  expect choice_at(-46, [-19]) == ranked(1, 2)
}

test "ways with one heading are told apart by name, or not at all" {
  ramp = Way { angle: 90, name: "Ramp" }
  stairs = Way { angle: 90, name: "Stairs" }
  expect choose(ramp, [stairs]) == :named_turn(:right, :square)
  expect choose(ramp, [Way { angle: 90 }, Way { angle: -90, name: "Ramp" }])
    == :named_turn(:right, :square)
  expect choose(ramp, [stairs, Way { angle: 150, name: "Ramp" }]) is none
  expect choose(ramp, [Way { angle: 90, name: " ramp" }]) is none
  expect choose(Way { angle: 90, name: " " }, [stairs]) is none
}

test "no two ways out of a junction get the same words" (angles: List<Angle>) {
  distinct = Set.of(angles).keys()
  var seen = List<Choice>()
  for angle in distinct {
    choice = choice_at(angle, distinct.filter(other => other != angle)) else panic("refused")
    expect not seen.has(choice)
    seen.push(choice)
  }
}
