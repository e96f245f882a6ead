#!/bin/sh
# A user's program can't reach the mapping between values and positions, which trusts its callers.
set -eu

mkdir -p tmp
cat > tmp/misuse.stet <<'END'
import knobs { Setting }

fn main() {
  threads = Setting.whole("threads", 1, 9, 5)
  Console.print("{threads.position_of(:real(3.0))}")
}
END

if stet check tmp/misuse.stet > tmp/misuse.log 2>&1; then
  echo "a user's program can call Setting.position_of"
  exit 1
fi

grep 'not-public.*position_of' tmp/misuse.log
