#!/bin/sh
# Releases separate projects that add this package, and runs them. A release proves the package's
# claims again for the caller's own types, so it can fail while this project's proofs pass. Run it
# from the project's top. It takes several minutes.
set -e
package=$PWD
projects=$(mktemp -d)
trap 'rm -rf "$projects"' EXIT

# Takes a name and what the program should print, and reads the program from its input.
release() (
  stet new "$projects/$1" tool empty > /dev/null
  cat > "$projects/$1/src/main.stet"
  cd "$projects/$1"
  stet add "$package" local/slivers > /dev/null
  stet release --fresh -o out/main
  test "$(out/main)" = "$2"
)

release files 1 <<'END'
import io
import local/slivers { SliverMap }

fn main() {
  var files = SliverMap<Text, List<io.File>>.new()
  _ = files.put("old", [])
  _ = files.rename("old", "new")
  Console.print("{files.size}")
}
END

release jobs 1 <<'END'
import local/slivers { SliverMap }

unique type Job { id: Int } cleanup Log.line("job {id} is over")

fn main() {
  var jobs = SliverMap<Text, List<Job>>.new()
  _ = jobs.put("old", [])
  _ = jobs.rename("old", "new")
  Console.print("{jobs.size}")
}
END

release holds 1 <<'END'
import local/slivers { SliverMap }

shared port Seats = Hall { release }
type Hall { released: Int = 0 }
fn Hall.release(edit self, _seat: Int) { @released += 1 }
unique type Hold { seat: Int } cleanup Seats.release(seat)

fn main() {
  with Seats = Hall {} {
    var holds = SliverMap<Int, List<Hold>>.new()
    _ = holds.put(1, [Hold { seat: 7 }])
    Console.print("{holds.size}")
  }
}
END

# This is README.md's.
release readme_holds "[7]" <<'END'
import local/slivers { SliverMap }

shared port Seats = Hall { release, all_released }
type Hall { released: List<Int> = [] }
fn Hall.release(edit self, seat: Int) { @released.push(seat) }
fn Hall.all_released(self) -> List<Int> { @released }

unique type Hold { seat: Int } cleanup Seats.release(seat)  // It needs no `Storable` line.

fn main() {
  with Seats = Hall {} {
    var holds = SliverMap<Text, List<Hold>>.new()
    _ = holds.put("Ann", [Hold { seat: 7 }])
    _ = take holds  // This drops the map.
    Console.print("{Seats.all_released()}")  // This prints [7].
  }
}
END

sed 's#^import slivers#import local/slivers#' test/cleanups.stet | release every_call ""
