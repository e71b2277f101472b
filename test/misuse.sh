#!/bin/sh
# The proofs take it that only the arbiter's own calls touch its state, and that a check changes
# nothing. This shows that the compiler holds an application to that.
set -eu

mkdir -p tmp
program=tmp/misuse.stet
trap 'rm -f "$program"' EXIT

# Checks a program that has the given line in its main.
check() {
  cat > "$program" <<END
import arbiter { Arbiter, Frame, WrappingArbiter }

fn main() {
  var bus = $new, calls = 0
  frame = Frame { sequence: 1, payload: "go" }
  now = Clock.monotonic()
  $1
  _ = bus.receive(:a, frame, now, _ => :valid)
  calls += 1
  Console.print("{calls}")
}
END
  stet check "$program" 2>&1
}

# Takes the error that's expected, and the line that should cause it.
refused() {
  if report=$(check "$2") || ! echo "$report" | grep -q "misuse.stet:7:[0-9]*: error: $1:"; then
    printf 'expected the error %s for: %s\n%s\n' "$1" "$2" "$report"
    exit 1
  fi
}

for new in 'Arbiter.new(2ms)' 'WrappingArbiter.new(2ms, 256, 100ms)'; do
  check 'bus.advance(now)'

  # A second arbiter with the same history would deliver the next frame again.
  refused unmet-trait 'var twin = copy bus; twin.advance(now)'

  refused private-field 'bus.now = now'
  refused private-field 'bus.skew = 1s'
  refused private-field 'bus.windows.open.clear()'
  refused capture-edited '_ = bus.receive(:b, frame, now, _ => { calls += 1; :valid })'
done

refused private-field 'bus.cycle = 16'
refused private-field 'bus.quiet_time = 0s'

# The proofs may read this, but it's no part of what a user sees.
refused private-field '_ = bus.awaits_restart'
