// Prints a walk across a campus, and then what a kiosk inside the building would say.
import directions { Destination, Exit, Instruction, Landmark, Options, Phrases, Segment }

fn campus_walk() -> List<Segment> {
  library = Landmark { name: "the library", along: 30, bearing: 270 }
  pond = Landmark { name: "the duck pond", along: 20, bearing: 45 }
  [
    Segment { name: "College Walk", length: 62.4, heading: 0, landmarks: [library] },
    Segment { name: "College Walk", length: 48.3, heading: 4, exits: [Exit { heading: 92 }] },
    Segment { name: "Mill Lane", length: 35, heading: 95, exits: [Exit { heading: 2 }] },
    Segment { name: "Mill Lane", length: 41.5, heading: 150, landmarks: [pond] },
    Segment { length: 27, heading: 40, exits: [Exit { heading: 95 }, Exit { heading: 150 }] },
    Segment { name: "Science Row", length: 18, heading: 130, exits: [Exit { heading: 310 }] },
  ]
}

fn corridors() -> List<Segment> {
  [
    Segment { name: "the main hall", length: 12, heading: 90, exits: [Exit { heading: 270 }] },
    Segment {
      name: "the ramp",
      length: 9,
      heading: 0,
      exits: [Exit { name: "the stairs", heading: 0 }],
    },
  ]
}

fn print(instructions: [Instruction]) {
  for instruction in instructions {
    Console.print("{instruction.first}..{instruction.end}  {instruction.text}")
  }
}

fn main() {
  print(directions.describe(campus_walk(), Phrases.english()))
  Console.print("")

  indoors = Phrases.english().reworded([
    (:depart_on, `Walk {distance} {direction}, along {name}.`),
    (:feet, `{number} feet`),
  ])

  room = Destination { name: "Room 12", bearing: 90 }
  print(directions.describe(corridors(), indoors, Options {
    units: :imperial,
    facing: 0,
    destination: room,
  }))
}
