#!/bin/sh
# A feed with more different prices than the largest band has cells is refused for its conflict.
# At the real limit that feed needs 25 GB, so this uses a copy of the package that allows 100 days.
set -e

copy=$(mktemp -d)
trap 'rm -rf "$copy"' EXIT
cp -R package.stet fares.stet index route "$copy"
sed 's/^pub const max_span = .*/pub const max_span = 100/' index/grid.stet >"$copy/index/grid.stet"
cd "$copy"
grep -q 'max_span = 100$' index/grid.stet

mkdir caller
cat >caller/main.stet <<'END'
import ../fares { Fare, Route }
import time { Date }

// Fills every cell at its own price, and then starts again from the first.
fn feed(count: Int, step: Int) -> List<Fare> {
  List.filled_by(count, at => Fare {
    departs: Date.from_day_number(at / 100 % 100),
    returns: Date.from_day_number(at / 100 % 100 + at % 100),
    price: at * step,
  })
}

fn main() {
  // Close prices are ranked by a bitmap, and scattered ones by sorting.
  for step in [1, 1_000_000] {
    for count in [10_000, 10_001] {
      _ = Route.new(feed(count, step)) catch e {
        Console.print("{count}: {e}")
        continue
      }

      Console.print("{count}: built")
    }
  }
}
END

stet run caller/main.stet >found
diff - found <<'END'
10000: built
10001: the fares for 1970-01-01 to 1970-01-01 disagree
10000: built
10001: the fares for 1970-01-01 to 1970-01-01 disagree
END
