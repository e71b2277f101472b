#!/bin/sh
# Runs each example in README.md. It has to print the comments at the ends of its lines.
set -eu

mkdir -p tmp
program=tmp/readme.stet
trap 'rm -f "$program"' EXIT

for example in $(seq "$(grep -c '^```stet$' README.md)"); do
  # Inside the package, it's imported by its own name.
  awk -v wanted="$example" '/^```/ { inside = /stet/ && ++seen == wanted; next } inside' README.md |
    sed 's|^import bus/arbiter|import arbiter|' > "$program"
  expected=$(sed -n 's|.*)  *// ||p' "$program")
  printed=$(stet run "$program")
  if [ -z "$expected" ] || [ "$printed" != "$expected" ]; then
    printf 'example %s should print:\n%s\nbut printed:\n%s\n' "$example" "$expected" "$printed"
    exit 1
  fi
done
