# directions

This Stet package turns a route into short written directions, for a campus guide, a trail app or a
building kiosk. Your program finds the route, and supplies its segments, the other exits at each
junction, and any landmarks. The package returns sentences that mention a turn only where the
traveler has a real choice, each tied to the segments that it covers.

## Getting directions

Add the package to your program with `stet add PATH/TO/directions local/directions`, and pass
`describe` a route and a set of phrases. If you save this as src/main.stet, `stet run src/main.stet`
prints the two lines below it.

```stet
import local/directions { Exit, Landmark, Phrases, Segment }

fn main() {
  library = Landmark { name: "the library", along: 30, bearing: 270 }
  route = [
    Segment { name: "College Walk", length: 62.4, heading: 0, landmarks: [library] },
    Segment { name: "College Walk", length: 48.3, heading: 4, exits: [Exit { heading: 92 }] },
    Segment { name: "Mill Lane", length: 35, heading: 95, exits: [Exit { heading: 2 }] },
    Segment { name: "Mill Lane", length: 41.5, heading: 150 },
  ]

  for instruction in directions.describe(route, Phrases.english()) {
    Console.print("{instruction.first}..{instruction.end}  {instruction.text}")
  }
}
```
```text
0..2  Head north on College Walk and go 110 m. Look for the library on your left.
2..4  Take the second right onto Mill Lane and go 75 m. The way bends right. That brings you to your destination.
```

Each `Instruction` has its `text`, the segments that it covers (from `first` up to, but not
including, `end`), and their exact `length`. [demo/main.stet](demo/main.stet) has a longer walk and
a building kiosk.

## What the directions say

On foot, an instruction says how to get onto a stretch of the route and how far to follow it. It
then mentions the bends, changes of name and landmarks along the way. The last one ends with the
arrival. Elevators and stairs are under [Changes of floor](#changes-of-floor).

| Where | For example |
|-|-|
| A corner with no other way out | The way bends left. |
| Going straight past side passages | Nothing |
| A new name | On the way it becomes Oak Road. |
| The only exit on its side | Bear left, Turn left, Turn sharp left |
| The same, after other passages on that side, unless it's slight | Take the third left |
| No way ahead | At the end, turn left |
| Two ways ahead | Keep left at the fork |
| Two exits on one side | Take the gentler of the two lefts |
| A crowded junction | Of the 5 ways, take the second from the left |
| A count that doesn't fit into the turn | Go past the second opening on your left. |
| A corner that the next turn's words would fit too | The next turn is at a junction, not a corner. |
| The route reverses | Turn around, or Double back if there's no other way |

After more than four passages on its side, a plain left or right onto a name that no passage has is
told by that name, with no count. The count stays if the name is the last one that the instruction
before was on, but **an earlier name doesn't keep it.** So after five unnamed lefts along Elm and
then a few meters of Oak, it's just "Turn left onto Elm". A short text may not mention Oak, and any
of those lefts could then pass for Elm.

Distances are rounded to the nearest 1 meter or foot below 20, to the nearest 5 below 100, and to
the nearest 10 from there. What would round to 1,000 or more is in tenths of a kilometer or a mile.

## Options

`describe` takes `Options` as a third argument, as in `Options { units: :imperial }`.

| Option | Default | Meaning |
|-|-|-|
| `units` | `:metric` | Or `:imperial`, for feet and miles. Lengths are supplied in meters either way. |
| `landmarks_per_instruction` | 2 | If a stretch has more, its last ones are mentioned. |
| `destination` | none | A `Destination { name, bearing }`, for "You will then find Room 12 on your right." |
| `facing` | none | The traveler's heading at the start, for "Head to your left" in place of "Head west". |
| `characters_per_instruction` | none | The most that a text should have, 0 or more. **A text may still be over it.** See [Small screens](#small-screens). |

## Supplying a route

A route is a list of segments in travel order, and is made of these types.

| Type | Fields |
|-|-|
| `Segment` | A straight piece of the route: `length`, `heading`, and optionally `name`, `exits`, `landmarks` and `floor_change`. Give a curve as several segments. |
| `Exit` | Another way out of the junction **where its segment starts**: the `heading` in which it leads away, and optionally `name`. List every way that a traveler would see, apart from the route and the way in, or the counts will be off. Name each one that has a name, since a long count is left out if the turn is onto a new name that no passage has. |
| `Landmark` | `name`, how far `along` the segment it's nearest, and its compass `bearing` from there. The package works out the side. |
| `FloorChange` | Its `means` (`:elevator`, `:stairs`, `:escalator` or `:ramp`), whether it's `going` `:up` or `:down`, the name of the `floor` that it leads to, and optionally `heading_off`. See [Changes of floor](#changes-of-floor). |

Headings and bearings are whole degrees clockwise from north, and any number will do. Lengths are
`Meters`, a decimal that's exact to the millimeter. From a float, write
`Meters.from_float(x, :half_up)`, which is none if the number doesn't fit.

Turning back needs exactly the opposite heading. One that's a degree off is a sharp turn or a bend.

If your route is a recorded track, read [Points and drift](#points-and-drift) too.

`describe` fails with a `RouteError` if a length is negative, if lengths overflow, if a landmark is
off its segment, or if a landmark, a floor or the destination has no name. It also fails if an exit
has exactly the route's heading and the route has no name of its own to tell them apart. An empty
route has no instructions.

## Changes of floor

A segment with a `floor_change` is an elevator, stairs, an escalator or a ramp.

```stet
import local/directions { Exit, FloorChange, Phrases, Segment }

fn main() {
  up = FloorChange { means: :elevator, going: :up, floor: "floor 3" }
  route = [
    Segment { name: "the lobby", length: 14, heading: 0 },
    Segment { length: 0, heading: 270, exits: [Exit { heading: 0 }], floor_change: up },
    Segment { name: "the east wing", length: 30, heading: 90 },
  ]

  for instruction in directions.describe(route, Phrases.english()) {
    Console.print("{instruction.first}..{instruction.end}  {instruction.text}")
  }
}
```
```text
0..1  Head north on the lobby and go 14 m.
1..2  Turn left. Take the elevator up to floor 3. Step out.
2..3  Follow the east wing for 30 m. That brings you to your destination.
```

The segment's `heading` is the way that the traveler faces on getting on, and `heading_off` is the
way they face on getting off. By default that's the opposite for an elevator, and otherwise the
same, so give it for a rear door or for stairs that turn.

Changes of floor in a row, [points](#points-and-drift) aside, are one **ride** if they have the same
means, all go up or all go down, and all have the same name or none. Its floor and heading off are
those of the last. Exits between them are taken for doors to other floors, and ignored. So a landing
is part of its flight, but give it as an ordinary segment where the staircase itself forks.
Likewise, where a traveler changes elevators, name the two or give the walk between them.

Each ride is an instruction of its own. It has its exact `length`, but its text gives no distance,
bend or change of name. (Any other instruction is a **walk**.) In order, a ride's text has:

1. The way on, such as "Head west." or "Take the second left." After the start of the route, that's
   given only if there's another way out or the route reverses.
2. The ride, with any name: "Take the stairs (Stair B) down to the basement."
3. For an elevator, "Step out."
4. The landmarks of the points just after the ride, up to the usual limit. It mentions no others,
   though all are checked for faults.
5. The arrival, if the route ends here.

Those landmarks, the destination and the next junction are all judged from the heading off. That
junction always starts an instruction, and nothing within the ride is counted or warned of. If
there's another way out or the route reverses, it has the usual action, but with "Turn left" for "At
the end, turn left", and likewise for right. Otherwise a walk opens with "Follow the east wing for
30 m.", or with no name, "Go 30 m."

On getting off, every exit that you list is another way out, so don't list the ride itself. One that
leads straight back, such as a gallery beside the stairs, is on neither side. Unless the route
reverses too, the words are chosen from the route and the remaining exits, and "Of the 3 ways"
leaves it out. To tell which side it's on, give it a degree off.

## Small screens

With `Options { characters_per_instruction: 80 }`, a longer text loses whole sentences, earliest
first, until it fits. Characters are Unicode code points, and the separators between sentences
count. A sentence is what one phrase makes, so a period in a name doesn't end it.

```text
none  Head north on College Walk and go 200 m. Look for the old gymnasium on your right. Look for the well on your left.
80    Head north on College Walk and go 200 m. Look for the well on your left.
0     Head north on College Walk and go 200 m.
```

Bends, changes of name, landmarks and "Step out." can go. These always stay:

- The first sentence, and the arrival.
- The ride itself, such as "Take the elevator up to floor 3."
- "Go past the second opening on your left." and "The next turn is at a junction, not a corner.",
  since a traveler could turn too soon without them.
- All of a walk's changes of name, if it passes an exit with a name that the instruction was on
  earlier and has left. A traveler could turn off with the old name without them.

**So a text may still be over the limit,** and your screen should be ready to wrap or scroll it. No
sentence is cut, and no route is refused for its text's length. Landmarks are chosen before the text
is shortened, so one that's left out isn't replaced. Ranges and lengths don't change.

## Phrase sets

The table in [internal/phrases.stet](internal/phrases.stet) lists each `Phrase` with its English
template. `Phrases.of` takes a `(Phrase, template)` pair for every one, and `reworded` changes a few:

```stet
indoors = Phrases.english().reworded([
  (:depart_on, `Walk {distance} {direction}, along {name}.`),
  (:feet, `{number} feet`),
])
```

Both fail with a `PhraseError` if a phrase is missing or blank, if its placeholders differ from the
English ones, or if two that a traveler has to tell apart have the same words. To load a set from a
file of your own, `Phrase.from_name("turn_left")` finds a phrase by its key, and `text[..]` lends a
`Text` as a template.

A template isn't a name, so **the spaces within it count.** A set with "Turn left" for one turn and
`Turn  left`, with two spaces, for another is accepted, though a traveler can't tell them apart.

Where what fills a placeholder ends in a period, and the template has a period straight after it,
the template's is left out, as in "On the way it becomes Oak Ave." No other punctuation changes.

## The fine print

### Names

Names are compared without regard to case or surrounding spaces, and any run of Unicode white space
within one counts as one space. A text spells each name as you gave it. A zero-width character, or
the Turkish dotless ı against I, still makes a different name.

### Points and drift

A segment of no length is just a **point**, such as one that a recorded track repeats. So is each
piece of **drift**, which is a longest run of segments that are each under 0.25 m, if together
they're under 0.25 m too. A run that totals more, such as a finely sampled curve, isn't drift, and
nor is one that's the whole route. **So a real step, such as through a door, needs 0.25 m, and you
have to smooth out larger drift yourself.** A change of floor is never a point or part of a run,
even at 0 m.

A point's heading and name are ignored, and the text is that of the same route without it, except as
follows.

- Its exits join those of the next segment that isn't a point, as one junction, so list each exit at
  one spot just once. If no such segment follows, they're ignored.
- Its landmarks are seen from the end of the last segment before it that isn't a point, after that
  segment's own. If there's none, they're seen from the start of the first such segment, before its
  own. They're checked for faults like any others.
- It belongs to the same instruction as the segment before it, or to the first instruction if it
  opens the route. Any length that it has counts in that instruction's length and distance.
  Instructions and errors use your own segment numbers.
- If every segment is a point, the first is treated as though it weren't.

## What's proved

These are claims on `describe`, in [directions.stet](directions.stet). They hold for any route, any
options and any phrase set, in every call that doesn't panic. Here a way is *ahead* if it's less
than 45° from straight on. [Two kinds of exit](#where-the-proofs-stop) are left out of them all.

- **Coverage.** Every segment belongs to exactly one instruction, in travel order.
- **Points.** Just the segments described above are points, drift included. A point's heading and
  name are ignored, and its exits and landmarks are placed as described there. The rules below are
  about the route that's left. Ranges and errors have your own numbers, and no instruction but the
  first starts at a point.
- **Merging.** A new instruction starts at either end of a ride, and where a walk reverses. One also
  starts at a junction where the route turns by more than 20°, where another way is ahead too, or
  where the name that the traveler is on turns off. None starts anywhere else.
- **Rides.** An instruction is either a walk with no change of floor in it, or one whole ride. A
  ride is told once, with its true means and direction and the floor where it ends. Only an elevator
  has "Step out." The traveler is told which way to go, getting on or off, just where there's
  another way out, or the route starts or reverses. On getting off, any listed exit is another way
  out, and the turn is judged from the heading off and is never "at the end".
- **The exit.** The words for a turn fit the route and no other exit of that junction, though it may
  take the way's name to tell. What they say of the junction is true: "at the end" has no way ahead,
  "the fork" has two, and "the two lefts" are two. The first instruction names the nearest
  direction. If an exit is less than 45° from that too, it gives the route's place among them, or
  its name.
- **Counting.** A count is the exact number of side passages on its side since the instruction
  before, and there's none after a ride. Someone who counts as they're told to finds that the words
  fit no earlier junction, even if they take any two ways under 75° for a fork. After more than four
  passages, they may have to look for the turn's name instead, but never if it's the last one that
  the instruction before has been on. They may need a name too where it's what tells a turn from
  another exit. A slight turn is never "the second right".
- **Corners.** If a left or a right could be taken too soon, at a corner between two segments, the
  traveler is warned. The warning for a gradual curve is only tested.
- **Distances.** An instruction's length is the exact sum of its segments' lengths, drift included.
  The distance in a walk's text is that sum, rounded to the nearest step, in the units that were
  asked for.
- **Sides.** A landmark that's mentioned belongs to one of the instruction's segments, and the text
  puts it where it is for that segment's heading. In a ride, it belongs to a point just after the
  last flight, and is placed by the heading off. The destination is placed likewise.
- **Names.** With no limit, a walk's text tells each change of name.
- **Shortening.** A text is made of whole sentences. At any limit it keeps its first one, and any
  ride, count, warning or arrival. A walk that passes an exit with a name that it has left keeps
  each change of name too. It's over the limit only if nothing else is left.
- **Refusals.** A route is refused only for a fault that it has, in the segment that the error
  names. A negative length, a misplaced landmark, or a landmark, floor or destination with no
  name is always refused.

Two more rules are proved only of one step on the way to the text:

- **Remarks.** At most two bends are picked for an instruction. No landmark is passed over while
  there's room under `landmarks_per_instruction`, apart from repeats and those within a ride. That
  what's picked reaches the text is only tested.
- **What a limit leaves out.** The earliest sentence that can go is left out first, the rest keep
  their order, and nothing more goes once the text fits. That this starts from the same sentences
  as there'd be with no limit is only tested.

### Where the proofs stop

- They ignore two kinds of exit, as the code does, so a traveler is told nothing of them. One leads
  exactly straight back from a walk where the route doesn't, and is taken for the way in. The other
  is between two flights of one ride. A way straight back from a ride makes it a choice, but isn't
  among the ways that the words speak of.
- Their traveler sees all the other exits that you list and no more, and judges angles exactly, as
  `fits` in [internal/junction.stet](internal/junction.stet) defines. So they don't take a hairpin
  of 179° for "Double back" or "Turn around", or any corner for "Continue straight". A real one
  might.
- That traveler also notices each change of name, even one that a shortened text leaves out. That
  one who knows only the names in their text never turns off with an old one is only tested.
- They show which phrases a text is made of, in what order and with what values
  ([internal/reading.stet](internal/reading.stet)). Filling in a template is only tested, and so is
  what the English ones say. Nothing checks that your own `turn_left` means left.
- They compare names with the same functions as the code does, which are only tested. That includes
  the names that make flights one ride.
- They don't rule out a panic. Some indexes and arithmetic are checked at run time, as is that each
  placeholder gets a value.

## What's only tested

Tests check these rules on examples and on random routes, but no proof covers them.

- A text mentions the right landmarks, in travel order.
- Bends are mentioned where the way has them, with their true sides.
- Changes of name are told in order, and only where there's one.
- A repeated point changes no word. The tests try one at every place in random routes.
- Drift changes nothing but lengths and distances. The tests give some to the points of random
  routes.
- The white space within names changes nothing but their spelling.
- A period that would be doubled is left out.
- A limit changes nothing but which sentences are left out. Random routes are described with and
  without one, and compared by a slow model that strikes out a sentence at a time.
- The shortest wording is chosen, and a count or a warning is left out if it isn't needed.
- A faulty phrase set is refused, and each error's message says what's wrong.
- The English text as a whole gets a traveler there. A simulated traveler who has nothing else
  follows 1,500 random routes from the start, and tries each turn at corners too. They then check
  every distance, landmark, bend and name against what they've walked. They follow 500 more whose
  corners are rounded off. One in five of the segments that are drawn is a point. Another 1,500
  routes have rides, and 3,000 more have shortened texts.
- A program that imports the package, and relies on a claim, can be proved.
- The two programs on this page print what's shown.

## Working on the package

`describe` works in three steps. [internal/points.stet](internal/points.stet) takes the points out
of the route, which leaves its *course*. [internal/stretches.stet](internal/stretches.stet) splits
that into *stretches*, each of which is a walk or a ride.
[internal/wording.stet](internal/wording.stet) then makes an instruction's text from each one.

The folder tests/ has a file for each subject. Their helpers, the random routes and the simulated
traveler are in tests/support/. [NOTES.md](NOTES.md) has the rules that this page doesn't give. To
check a change, run `stet prove --thorough` and then `stet test --thorough --scripts`.
