#!/bin/sh
# Runs each example in README.md. It has to print the comments at the ends of its lines.
set -eu
. test/helpers.sh

mkdir -p tmp
program=tmp/readme.stet
lossy=tmp/readme_lossy.stet
trap 'rm -f "$program" "$lossy"' EXIT

# The example of telling of a restart has an old frame and a new one. Whichever copy is lost, each
# has to be delivered once, and the new one with a higher number.
lose_each_copy() {
  copies=$(grep -n '^  on_copy(' "$program" | cut -d: -f1)
  [ -n "$copies" ]
  for line in $copies; do
    sed "${line}d" "$program" > "$lossy"
    printed=$(stet run "$lossy")
    set -- $(echo "$printed" | sed -n 's/^deliver //p')
    if [ $# -ne 2 ] || [ "$1" -ge "$2" ]; then
      printf 'without this line:\n%s\nit printed:\n%s\n' "$(sed -n "${line}p" "$program")" "$printed"
      exit 1
    fi
  done
}

for example in $(example_numbers); do
  # Inside the package, it's imported by its own name.
  print_example "$example" | sed 's|^import bus/arbiter|import arbiter|' > "$program"
  expected=$(sed -n 's|.*)  *// ||p' "$program")
  printed=$(stet run "$program")
  if [ -z "$expected" ] || [ "$printed" != "$expected" ]; then
    printf 'example %s should print:\n%s\nbut printed:\n%s\n' "$example" "$expected" "$printed"
    exit 1
  fi

  if grep -q note_restart "$program"; then lose_each_copy; fi
done
