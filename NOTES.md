# Notes

## Open questions
- **Should a long count also stay for a name that the instruction before was on earlier, but not last?** As the ticket says, only its last name keeps the count. So after five unnamed lefts along Elm and then a few meters of Oak, it's just "Turn left onto Elm". A short text may not mention Oak, and any of those lefts could then pass for Elm.
- **Should two phrases that differ only in the spaces within them have "the same words"?** The ticket on odd spaces speaks only of names, so a phrase set that loaded before still does, even with "Turn left" for one turn and "Turn  left" for the other. Refusing it would catch that slip, but could stop a caller's program from starting.

## Rules that must always hold
1. No part of my route is left out, told twice or told out of order.
2. I'm told to turn only where I have a choice, and I'm never left to guess where I do.
3. The wording fits the exit that I should take, and no other.
4. If I count side passages as I'm told to, I end up at the right one.
5. A landmark that's said to be on my left is on my left, whichever way I'm walking.
6. A distance is the true length of the whole stretch, rounded once.
7. On a route that has any length, a repeated point with no exits or landmarks never changes a word of my directions, wherever it is and whatever its heading or name.
8. A point never costs me a turn, spoils a count or puts a landmark on the wrong side. Rules 1 to 6 hold for routes with points too.
9. I'm told of every ride once, with its true means and direction, and the floor where I'm to get off. No other instruction takes me to another floor.
10. Rules 1 to 8 hold for routes with rides too. After a ride, left and right are mine as I get off.
11. A route with no change of floor needs nothing about floors, and has no word of them.
12. With no limit on its length, or where it already fits, an instruction reads in full.
13. A shortened instruction is made of whole sentences of the full one, in the same order, and nothing more is left out once it fits.
14. Rules 1 to 11 hold at any limit.
15. Less than 0.25 m of drift beside real steps never changes my turns, counts or sides. My distances still include it.
16. At any limit, the last name that an instruction told me never turns off without a word.

## Other rules
- A way within 20° of straight ahead is straight. On a walk, it's passed without a word unless another way is less than 45° from straight ahead, or the name being followed turns off there. That's the last name that the instruction has been on.
- A turn of less than 60° is slight, and one of more than 120° is sharp.
- Only exactly 180° is a reversal. A switchback of 179° with no other way out is a bend.
- A way that leans 21° to 44° is one of "the two rights" or "the two lefts".
- "The same side" means both at one junction, where exits are told apart by their angles, and along a corridor, where they're counted.
- An exit with exactly the route's heading is told apart by name, or else the route is refused.
- An exit that leads straight back is taken to be the way in, and ignored, unless the route leads straight back too or the traveler is getting off a ride.
- A blank name is no name.
- README.md says which segments are points, and what becomes of them. In a run of short segments that isn't drift, even a millimeter's heading counts. The other rules here are about the route without its points.
- A point's landmarks are all seen from one spot, so they're mentioned in the order that they're listed, however far along it they are.
- A complete phrase set has to supply `not_a_corner` and the phrases for rides, as it will any new phrase.
- If a phrase is given twice, the later template is used. A template can't hold a brace that isn't part of a placeholder.
- No two phrases with the same role may have the same words, even `under_a_meter` and `under_a_foot`. The exceptions are those that only join others, and `turn_around` with `double_back`.
- Side passages are counted from the start of the instruction before, leaving out the exits of the junction where that starts. None are counted within a ride. Two on one side of a junction count as two.
- A slight turn may look like the way ahead, so it's never "the second right". Its count is a sentence of the instruction before.
- The count is left out where none was passed on that side, where the way ends, and after more than four if the turn's name is one that no passage had, and isn't the last name that the instruction before has been on. It's left out at a fork too, unless a passage led off at less than 75°, which looks like one.
- A bend is a swing of 45° or more, at once or little by little. Swings to the same side in a row are one bend, and a stretch with more than two is just said to wind.
- A corner is a swing of more than 20° with no other way out, or any bend, however gradual. One on the side of the next turn is warned of, even if it's also mentioned as a bend, unless that turn's words speak of several ways. Corners are never counted. One within a ride, or at either end of it, is neither mentioned nor warned of.
- On a walk, a change of name doesn't start an instruction, and a segment with no name doesn't change it.
- A turn says "to stay on" only if the segment just before it has the same name, even if that's a change of floor. After one with no name, it says "onto".
- A landmark within 20° of the line of travel is ahead or behind, and not on a side.
- A landmark that's seen again in the same position, with no other in between, is mentioned once in an instruction.
- At the start, the first segment is told apart from the exits that are less than 45° from the direction that's named, or less than 30° from the segment. Where those are counted, so is any exit that's as near that direction as one of them.
- A ride's name is spelled as on its first flight. It's what tells the ride from an exit with the same heading, and what stands in for a long count.
- Every change of floor needs a floor's name, even a flight in the middle of a ride.
- "Step out." may be left out of a text that's too long, as a bend, a change of name or a landmark may.
- For keeping its changes of name, an instruction has left any name but the one that it's following as it reaches the junction. So one that it has come back to since doesn't count, and one that it comes back to at that very junction does.
- A phrase counts as one sentence when a text is shortened, even if its template has several.
