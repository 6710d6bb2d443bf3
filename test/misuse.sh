#!/bin/sh
# The proofs rely on a sweep being able to do nothing with its queue but add nets to it. This checks
# that the compiler refuses an importer who tries anything else.
set -eu
mkdir -p tmp
folder=$(mktemp -d tmp/misuse_XXXXXX)
trap 'rm -r "$folder"' EXIT

# Checks a program whose sweep is the line $1.
check_sweep() {
  cat > "$folder/main.stet" <<END
import retest { Pair, Suspect }

fn main() {
  suspect = Suspect { net: "CLK", pads: [1, 2, 3], failed: [Pair(1, 2)], passed: [], limit: 1 }
  _ = retest.run((edit queue) => {
    queue.defer(suspect, _ => :passed)
    $1
  })
}
END
  stet check "$folder/main.stet" > "$folder/report" 2>&1
}

# Expects the sweep $2 to be refused with the error $1.
expect_refused() {
  if check_sweep "$2" || ! grep -q "error: $1:" "$folder/report"; then
    echo "expected the error $1 for: $2"
    cat "$folder/report"
    exit 1
  fi
}

check_sweep 'queue.defer(suspect, _ => :failed)' || { cat "$folder/report"; exit 1; }

# Retesting before the sweep has ended.
expect_refused not-public '_ = queue.retest_all()'
expect_refused function-stored '_ = retest.run((edit inner) => swap(edit inner, edit queue))'

# Losing nets, by emptying the queue or by adding them to a copy.
expect_refused private-field 'queue = retest.Queue {}'
expect_refused private-field 'queue.entries.clear()'
expect_refused unmet-trait 'var other = copy queue; other.defer(suspect, _ => :failed)'
