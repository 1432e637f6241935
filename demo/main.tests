import system { FakeStdout }

test "the demo prints both sets of directions" {
  var stdout = FakeStdout.new()
  code = with Console = edit stdout { main() }
  expect code == 0
  expect stdout.out.utf8_lossy().lines() == [
    "0..2  Head north on College Walk and go 110 m. Look for the library on your left.",
    "2..4  Take the second right onto Mill Lane and go 75 m. The way bends right. "
      + "Look for the duck pond on your left.",
    "4..5  Take the sharper of the two lefts and go 25 m.",
    "5..6  At the end, turn right onto Science Row and go 18 m. "
      + "That brings you to your destination.",
    "",
    "0..1  Walk 40 feet to your right, along the main hall.",
    "1..2  Turn left onto the ramp and go 30 feet. You will then find Room 12 on your right.",
  ]
}
