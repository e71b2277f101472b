# Reads README.md's examples, for the scripts in this folder. Source it from the package's top.

readme=$PWD/README.md

# Prints the examples' numbers, from 1.
example_numbers() {
  seq "$(grep -c '^```stet$' "$readme")"
}

# Prints the code of the example with the given number.
print_example() {
  awk -v wanted="$1" '/^```/ { inside = /stet/ && ++seen == wanted; next } inside' "$readme"
}
