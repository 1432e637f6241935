# Reviews

## 2027-01-09, of 13fe654

**No bug found.** Six gaps that README.md or NOTES.md names could hurt a traveler, and are below.

### What was tried
All through a separate program that imports the package.

- 40,000 random routes with points, rides, ties and the angles at which the wording changes. Each
  was also rotated, mirrored, given more points, cut into shorter segments, and respelled in another
  case. The directions changed only as they should. Each was shortened to a random limit too, and
  matched a separate model. None panicked.
- By hand: README.md's routes, the edges of rounding in both units, the largest lengths, headings
  and limits, an empty route, names with braces, periods and odd spaces, malformed templates, and an
  empty separator.
- Eleven shapes of route with 50,000 and 200,000 segments, exits, points or landmarks. None took
  over 0.2 s, and none grew as the square of its size.

### For the owner to decide
Worst first. A segment is given as its name, length and heading.

1. **A real way that leads straight back is ignored,** as NOTES.md says, though README.md asks
   callers not to list the way in. Stairs 4 m 0, up to "floor 2"; no name 20 m 90, with the exit
   "the gallery" at 180, which runs back beside the stairs. After the ride the text is "Go 20 m.",
   so the traveler has two ways and no word of which (rule 2). With the gallery at 179 it's "Take
   the gentler of the two rights". Should a listed exit count, at least if it has a name or comes
   after stairs?
2. **A shortened text can lose a change of name that matters** (NOTES.md's second open question).
   "Ash" 100 m 0; "Elm" 100 m 0; "Elm" 100 m 0, with the exit "Ash" at 45. With a limit of 80 it's
   "Head north on Ash and go 300 m. That brings you to your destination." Someone who keeps to Ash
   leaves the route at 200 m. Should that sentence stay?
3. **A choice between two unnamed flights is never told.** Escalator 8 m 0, up to "floor 2";
   escalator 8 m 270, up to "floor 3", with an exit at 90. It's one ride, "Head north. Take the
   escalator up to floor 3.", with no word of turning left. Two unnamed elevators with a change at a
   sky lobby become one likewise. README.md tells callers how to avoid this, but nothing warns one
   who doesn't. Is that enough?
4. **A hairpin of 179° can be taken for a reversal.** No name 100 m 0; no name 100 m 180, with an
   exit at 179. "Turn around and go 100 m." fits both ways to the eye. And "Trail" 100 m 0, 100 m
   179 and 30 m 359 gives "The way bends right." and then "Double back", with no warning that the
   first hairpin isn't the one. Should nearly straight back count as straight back?
5. **A text can be well over the limit where the ticket would have it fit** (NOTES.md's first open
   question). "Ash" 50 m 0; "Ash" 50 m 270; "Ash" 50 m 270, with an exit at 180; "Elm" 50 m 220,
   with an exit at 270. With a limit of 80, the first text has 117 characters: "Head north on Ash
   and go 150 m. The next turn is at a junction, not a corner. Go past the first opening on your
   left." A screen that can't scroll loses the count anyway. Is the departure accepted?
6. **Turkish names that differ only in case count as different.** "IŞIK SOKAK" 100 m 0; "Elm"
   100 m 0, with the exit "Işık Sokak" at 50. The junction is passed without "Continue straight onto
   Elm", which is said if both are spelled alike. This is Unicode's default rule for I and ı, and
   German and Greek names match as they should. Does it matter to your callers?

## 2027-01-09, of c1b1aae

A second review of the same code, which looked where the first didn't. **No bug found.** Five more
gaps that README.md or NOTES.md names could hurt a traveler, and are below.

### What was tried
All but the last through a separate program that imports the package.

- 20,000 routes with a known answer, across 1,000 maps with skewed junctions, diagonals and dead
  ends. A third had a limit of 0. A separate walker had the map and the text, and was told only where
  to turn back, where to stop, and when to go by a name in place of a long count. It followed every
  route exactly.
- With no limit, those routes' bends, changes of name and landmarks matched a separate model.
- The same routes with a complete phrase set, loaded by key, with every placeholder reordered. Each
  text matched the English one, phrase for phrase.
- By hand: stairs and elevators that follow each other, all eight ways of facing, segments of a few
  millimeters, lengths from floats, invisible characters in names, and periods in templates and
  separators.
- One instruction with 160,000 sentences, in full and shortened to 80 characters. Each took under
  0.4 s, and the time grew in step with the size.
- The project's 136 tests, built as JavaScript, as for a kiosk's web page. All passed.

### For the owner to decide
Worst first, and numbered on from the first review.

7. **A few centimeters of drift swap left and right,** since "a millimeter is a length, and its
   heading counts" (NOTES.md). A recorded track drifts like this while someone stands still. "Ash"
   80 m 180; "Ash" 0.05 m 10; "Elm" 50 m 90, with an exit at 270. The text is "The way bends left."
   and then "At the end, turn right onto Elm", though Elm is on the walker's left, and the other
   exit is on their right. At 0 m it's "turn left". If the route ends after the drift, "Room 12" on
   bearing 90 is put "on your right" likewise. Should a very short segment be a point, or should
   README.md tell callers to smooth their tracks?
8. **A long count gives way to a name that the traveler is already on.** "Ridge Trail" 100 m 0; five
   more like it, each with an unnamed exit at 270; "Ridge Trail" 100 m 270, with an exit at 0. After
   "go 600 m", it's just "Turn left to stay on Ridge Trail". Without a signpost, any of six lefts
   fits, and only the distance tells them apart. With one opening fewer it's "Take the fifth left".
   Should the count stay where the turn says "to stay on"?
9. **An exit that's repeated with its point is counted twice.** "Ash" 40 m 0; a point with an exit
   at 270; "Ash" 40 m 0, with that same exit; "Elm" 50 m 270, with an exit at 0. It's "Take the third
   left" for what is really the second. README.md asks callers to list each exit once, as your ticket
   did, but one who doesn't gets no error. Should two exits with the same heading and name be one?
10. **Names that look the same can count as different.** "Mill Lane" 100 m 0; "Elm" 100 m 0, with
    the exit "Mill Lane" at 50, spelled with a no-break space. The junction is passed without
    "Continue straight onto Elm", which is said if both have a plain space. A doubled space or a
    zero-width one makes another name too, since only case and surrounding spaces are ignored.
    Should spaces within a name be evened out?
11. **A pair of escalators gets no directions at all.** No name 10 m 0; an escalator up to "floor 2",
    no name 8 m 0, with the exit "the down escalator" at 0. The whole route is refused, though "Take
    the escalator up" fits only one of the two. Your ticket asked for this refusal for two elevators.
    Should it hold where the other exit has a name and the ride has none?
