#!/bin/sh
# Measures the loops at every millimetre of every pair of trousers. That's ten million drawings,
# which take a minute even when optimized, so the test is added to a copy that the gate doesn't see.
set -eu
cd "$(dirname "$0")/.."
copy=$(mktemp -d)
trap 'rm -rf "$copy"' EXIT
cp -R package.stet site "$copy"
cd "$copy"

cat >> site/src/scale.tests <<'END'

test "exhaustively, the loops lose what's pulled" {
  set_time_limit(9m)
  for pattern in every_pattern() { expect_loops_to_match_throughout(pattern) }
}
END

stet test --optimized site/src/scale.tests --only exhaustively
