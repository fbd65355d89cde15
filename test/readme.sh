#!/bin/sh
# Checks that README.md shows its first example's site file, and the plan for it, as they are.
set -eu
project=$(dirname "$0")/..
readme=$(cat "$project/README.md")

expect_shown() {
  block=$(sed 's/^./    &/' "$1")
  case $readme in
    *"$block"*) ;;
    *) echo "README.md doesn't show this:"; cat "$1"; exit 1 ;;
  esac
}

"$PROGRAM" "$project/examples/house.txt" > plan
expect_shown "$project/examples/house.txt"
expect_shown plan
