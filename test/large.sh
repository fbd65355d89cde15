#!/bin/sh
# Plans a building of three floors of 37 by 61 cells, with 30 rooms, and checks the printed steps
# against the rules without using any of the program's code.
set -eu

awk 'BEGIN {
  print "relays 8\nbattery 900\nreserve 50\ndrop_cost 2\ninspect_cost 5"
  print "material # 15 concrete\nmaterial = 5 brick"
  symbols = "ABCDEFGHIJKLMNOPQRSTUVWXYZabcd"
  for (n = 1; n <= 30; n++) {
    print "room", substr(symbols, n, 1), "Room", n
    place = n * 37 % 180
    marks[int(place / 60), int(place % 60 / 10) * 6 + 3, place % 10 * 6 + 3] = substr(symbols, n, 1)
  }
  marks[0, 20, 0] = "@"
  for (floor = 0; floor < 3; floor++) {
    marks[floor, 19, 13] = "^"
    print "floor"
    for (row = 0; row <= 36; row++) {
      line = ""
      for (column = 0; column <= 60; column++) {
        cell = "."
        if (row % 6 == 0 && (column % 12 != 2 || row % 36 == 0)) cell = "#"
        if (column % 6 == 0 && (row % 6 != 2 || column % 60 == 0)) cell = "="
        line = line ((floor, row, column) in marks ? marks[floor, row, column] : cell)
      }
      print line
    }
    print "end"
  }
}' > site

"$PROGRAM" site --effort 2 --steps > plan
"$PROGRAM" site --effort 2 --steps > again
cmp plan again

awk '
  function refuse(why) { print why ": " $0; failed = 1; exit 1 }
  /^Out of reach/ { section = "missed"; next }
  /^Every step/ { section = "steps"; next }
  section == "missed" && NF > 0 { missed++ }
  section == "steps" && $1 ~ /^[0-9]+$/ {
    for (i = 1; $i != "robot"; i++) {}
    place = $(i - 2)
    if ($(i - 1) < 50) refuse("into the reserve")
    for (i++; i < NF; i += 2) {
      if (substr($i, 2) + 0 < -85) refuse("a dead link")
      if ($(i + 1) != "operator" && !($(i + 1) in dropped)) refuse("a relay that is not there yet")
    }
    if ($NF != "operator") refuse("no chain")
    if ($2 == "Drop") { dropped[$3] = 1; relays++ }
    if ($2 == "Inspect") inspected++
  }
  END {
    if (failed) exit 1
    print inspected " inspected, " missed " missed, " relays " relays, ending at " place
    exit !(place == "1,21,1" && relays <= 8 && inspected + missed == 30 && inspected >= 15)
  }
' plan
