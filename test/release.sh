#!/bin/sh
# Adds the package to a new project, as a user would. The package's own proofs can use claims that a
# user's release doesn't, so only this shows that a program with `must terminate` can be released.
set -eu
. test/helpers.sh

package=$PWD
project=$(mktemp -d)
trap 'rm -rf "$project"' EXIT
cd "$project"

# Runs a command, and keeps what it printed in $report. That's shown if it fails.
run() {
  report=$("$@" 2>&1) || { echo "$report"; exit 1; }
}

run stet new . tool empty
run stet add "$package" bus/arbiter

# This covers every loop and recursion in the package, whether or not an example reaches it.
if echo "$report" | grep 'may not terminate'; then exit 1; fi

for example in $(example_numbers); do
  echo 'must terminate' > src/main.stet
  print_example "$example" >> src/main.stet
  run stet release
done
