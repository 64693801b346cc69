#!/bin/sh
# Follows README.md in a new project: adds the package by the name it gives, and runs its examples.
set -eu

package=$PWD
name=$(sed -n 's/.*`stet add PATH_TO_THIS_FOLDER \([^`]*\)`.*/\1/p' README.md)
project=$(mktemp -d)
trap 'rm -rf "$project"' EXIT

stet new "$project/reader" tool empty
cd "$project/reader"
stet add "$package" "$name" > ../added.txt 2>&1 || { cat ../added.txt; exit 1; }
if grep "a name for Stet's own code" ../added.txt; then exit 1; fi

expect_example_to_print() {
  awk -v wanted="$1" '/^```/ { inside = /stet/ && ++seen == wanted; next } inside' \
    "$package/README.md" > src/main.stet
  stet run src/main.stet > ../printed.txt
  printf "$2" | diff - ../printed.txt
}

expect_example_to_print 1 'Name: Ada\nBorn: 1815\n1815\n'
expect_example_to_print 2 'tilt 50\nName: Ada\nBorn: 1815\n1815 at 858, 170\n'
expect_example_to_print 3 'Name: Ada\nBorn: 1815\nSigned: A.L.\n1815\n'
