#!/bin/sh
# Adds the package to a new program whose keys are its own types, and releases that program. It
# fails if a user would be warned of a guard or a loop, or would have to prove the package's claims.
# Run it from the project's top.

set -eu
package=$PWD
folder=$(mktemp -d)
trap 'rm -rf "$folder"' EXIT
cd "$folder"

stet new . tool empty > /dev/null
stet add "$package" flap/damper > added.txt 2>&1 || { cat added.txt; exit 1; }
if grep -E 'unproved guard|may not terminate' added.txt; then exit 1; fi

rm -f src/*.tests test/*
cat > src/main.stet <<'END'
import flap/damper { Damper, State }

data Port { host: Text, number: u16 }
type Zone = east | west

fn main() {
  var ports = Damper<Port, Zone>.new()
  ports.set_quorum(:east, 2)
  port = Port { host: "a", number: 1 }
  for state in [State.down, :up, :down, :up] {
    _ = ports.report(port, :east, state, Clock.monotonic())
  }

  time = ports.next_release() else panic("the port is withheld")
  Console.print("{ports.advance(time).changes.size} {ports.forget(port)}")
  Console.print("{ports.parent_quorum(:east).quorum} {ports.clear_quorum(:east)}")
  Console.print("{ports.pardon(:east, time).changes.size}")
}
END

stet release > released.txt 2>&1 || { cat released.txt; exit 1; }
if grep '^Proved' released.txt; then exit 1; fi
test "$(out/main)" = "1 true
2 true
0"
echo passed
