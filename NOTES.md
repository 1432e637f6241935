# Notes

## Rules that must always hold
These are in a traveler's words. Each holds on routes with points, drift and rides too, and at any limit on a text's length.

1. No part of my route is left out, told twice or told out of order.
2. I'm told to turn only where I have a choice, and I'm never left to guess where I do.
3. The wording fits the exit that I should take, and no other.
4. If I count side passages as I'm told to, I end up at the right one.
5. A landmark that's said to be on my left is on my left, whichever way I'm walking.
6. A distance is the true length of the whole stretch, drift included, rounded once.
7. On a route that has any length, a repeated point with no exits or landmarks never changes a word of my directions, wherever it is and whatever its heading or name. Less than 0.25 m of drift beside real steps never changes my turns, counts or sides.
8. I'm told of every ride once, with its true means and direction, and the floor where I'm to get off. No other instruction takes me to another floor. After a ride, left and right are mine as I get off.
9. An instruction reads in full unless it's over a limit. Then it's made of whole sentences of the full one, in the same order, and nothing more is left out once it fits.
10. The last name that an instruction told me never turns off without a word.

## Other rules
These are the ones that neither SPEC.md nor README.md gives. Apart from those on points, they're about the route without its points.

### Turns
- A way within 20° of straight ahead is straight. A turn of less than 60° is slight, and one of more than 120° is sharp.
- A way that leans 21° to 44° is one of "the two rights" or "the two lefts".
- In SPEC.md, "the same side" means both at one junction, where exits are told apart by their angles, and along a corridor, where they're counted.
- At the start, the first segment is told apart from the exits that are less than 45° from the direction that's named, or less than 30° from the segment. Where those are counted, so is any exit that's as near that direction as one of them.

### Counts
- Side passages are counted from the start of the instruction before, leaving out the exits of the junction where that starts. Two on one side of a junction count as two.
- A count that doesn't fit into the turn is a sentence of the instruction before. That's always so for a slight turn, which may look like the way ahead.
- The count is left out where none was passed on that side, and where the way ends. It's left out at a fork too, unless a passage led off at less than 75°, which looks like one.

### Bends and corners
- A bend is a swing of 45° or more, at once or little by little. Swings to the same side in a row are one bend, and a stretch with more than two is just said to wind.
- A corner is a swing of more than 20° with no other way out, or any bend, however gradual. One on the side of the next turn is warned of, even if it's also mentioned as a bend, unless that turn's words speak of several ways. Corners are never counted. One at either end of a ride is neither mentioned nor warned of.

### Names
- A blank name is no name.
- The name that a traveler is following is the last one that their instruction has been on, so a segment with no name doesn't change it.
- A turn says "to stay on" only if the segment just before it has the same name, even if that's a change of floor. After one with no name, it says "onto".
- For keeping its changes of name, an instruction has left any name but the one that it's following as it reaches the junction. So one that it has come back to since doesn't count, and one that it comes back to at that very junction does.
- A ride's name is spelled as on its first flight. It's what tells the ride from an exit with the same heading, and what stands in for a long count.
- Every change of floor needs a floor's name, even a flight in the middle of a ride.

### Landmarks
- A landmark within 20° of the line of travel is ahead or behind, and not on a side.
- A landmark that's seen again in the same position, with no other in between, is mentioned once in an instruction.

### Points
- In a run of short segments that isn't drift, even a millimeter's heading counts.
- A point's landmarks are all seen from one spot, so they're mentioned in the order that they're listed, however far along it they are.

### Phrases
- If a phrase is given twice, the later template is used. A template can't hold a brace that isn't part of a placeholder.
- No two phrases with the same role may have the same words, even `under_a_meter` and `under_a_foot`. The exceptions are those that only join others, and `turn_around` with `double_back`.
