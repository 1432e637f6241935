#!/bin/sh
# Adds the package to a new program that relies on one of its claims. The package's claims are proved
# again there, and one may fail although it passes here.
set -eu
package=$PWD
work=$(mktemp -d)
trap 'rm -rf "$work"' EXIT

stet new "$work/kiosk" tool empty
cd "$work/kiosk"
stet add "$package" local/directions
rm -f src/*.tests
cat > src/main.stet <<'STET'
import local/directions { Instruction, Phrases, Segment }

fn guide(route: [Segment]) -> List<Instruction> {
  claim if succeeds { (result.last()?.end else 0) == route.size }

  directions.describe(route, Phrases.english())
}

fn main() {
  for instruction in guide([Segment { length: 5, heading: 0 }]) { Console.print(instruction.text) }
}
STET

stet prove --thorough
test "$(stet run src/main.stet)" = "Head north and go 5 m. That brings you to your destination."
