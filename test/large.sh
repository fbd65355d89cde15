#!/bin/sh
# Plans a building of three floors of 37 by 61 cells, with 30 rooms, and works the printed steps out
# again from the site file, without using any of the program's code. Then does so with a margin,
# for plans from inside it, and for the examples.
set -eu
folder=$(dirname "$0")

awk 'BEGIN {
  print "relays 8\nbattery 900\nreserve 50\ndrop_cost 2\ninspect_cost 5"
  print "material # 15 concrete\nmaterial = 5 brick"
  symbols = "ABCDEFGHIJKLMNOPQRSTUVWXYZabcd"
  for (n = 1; n <= 30; n++) {
    print "room", substr(symbols, n, 1), "Room", n
    place = n * 37 % 180
    marks[int(place / 60), int(place % 60 / 10) * 6 + 3, place % 10 * 6 + 3] = substr(symbols, n, 1)
  }
  marks[0, 20, 0] = "@"
  for (floor = 0; floor < 3; floor++) {
    marks[floor, 19, 13] = "^"
    print "floor"
    for (row = 0; row <= 36; row++) {
      line = ""
      for (column = 0; column <= 60; column++) {
        cell = "."
        if (row % 6 == 0 && (column % 12 != 2 || row % 36 == 0)) cell = "#"
        if (column % 6 == 0 && (row % 6 != 2 || column % 60 == 0)) cell = "="
        line = line ((floor, row, column) in marks ? marks[floor, row, column] : cell)
      }
      print line
    }
    print "end"
  }
}' > site

"$PROGRAM" site --effort 2 --steps > plan
"$PROGRAM" site --effort 2 --steps > again
cmp plan again

check() { awk -f "$folder/check_plan.awk" "$@"; }

verdict=$(check site plan) || { echo "$verdict"; exit 1; }
echo "$verdict"
[ "${verdict%% *}" -ge 15 ]

# A checker that believed the printed figures would accept these too.
for change in 's/5 brick/5.1 brick/' 's/drop_cost 2/drop_cost 3/' 's/relays 8/relays 1/'; do
  sed "$change" site > other
  if check other plan > /dev/null; then echo "the checker missed $change"; exit 1; fi
done

{ cat site; echo 'margin 3'; } > careful
"$PROGRAM" careful --effort 2 --steps > careful_plan
verdict=$(check careful careful_plan) || { echo "$verdict"; exit 1; }
echo "$verdict"
[ "${verdict%% *}" -ge 10 ]
if check careful plan > /dev/null; then echo "the checker missed the margin"; exit 1; fi

# Stops the robot once it has dropped five relays, and plans the rest from there.
grep -v -e '^relays' -e '^battery' site > partway
awk '/^Every step/ { in_steps = 1 }
  in_steps && $2 == "Inspect" { print "inspected", $3 }
  in_steps && $2 == "Drop" { print "dropped", $4 }
  in_steps && $3 == "R5" { print "robot " $4 "\nrelays 3\nbattery " $5; exit }' plan >> partway
figures=$(awk '$1 == "relays" || $1 == "battery" { print "--" $1, $2 }' partway)
"$PROGRAM" partway $figures --effort 2 --steps > rest
grep -q '5 already down' rest
check partway rest

# No margin strands that robot.
"$PROGRAM" partway $figures --effort 2 --steps --margin 45 > rest
grep -q '^Warning: no way out was found that keeps the margin' rest
check partway rest

# A robot that's upstairs needs new relays to get out. No margin strands it either.
upstairs() {
  sed -e 's/^relays 8/relays 3/' -e "s/^battery 900/battery $1/" site > upstairs
  printf 'robot 2,21,2\nblocked # 1,21,7\nmargin %s\n' "$2" >> upstairs
  "$PROGRAM" upstairs --relays 3 --battery "$1" --effort 2 --steps --margin 45 > rest 2> refusal
}

upstairs 900 10
grep -q '^Warning: .* with 10.0 dB to spare' rest
check upstairs rest

# With too little battery it's told what getting out takes, and that and the reserve are enough.
if upstairs 100 0; then echo "50 battery got the robot out"; exit 1; fi
cost=$(sed -n 's/.*the best one found takes \([0-9]*\) battery, and 50 can be used$/\1/p' refusal)
[ "$cost" -gt 50 ]
upstairs $((cost + 50)) 0
check upstairs rest

examples=$folder/../examples
"$PROGRAM" "$examples/school.txt" --steps > school
check "$examples/school.txt" school

# These three are README.md's.
{ cat "$examples/school.txt"; echo 'margin 3'; } > careful
"$PROGRAM" careful --steps > school
[ "$(check careful school)" = '5 inspected, 2 missed, 4 relays' ]
grep -q '^Battery: 199 of' school

cat "$examples/school.txt" "$examples/partway.txt" |
  sed -e 's/^relays 4/relays 0/' -e 's/^battery 260/battery 165/' > partway
"$PROGRAM" partway --relays 0 --battery 165 --steps > rest
[ "$(check partway rest)" = '2 inspected, 3 missed, 0 relays' ]

{ cat "$examples/school.txt"; grep '^dropped' "$examples/partway.txt"; } > second
echo 'inspected D C T M A' >> second
"$PROGRAM" second --steps > rest
[ "$(check second rest)" = '1 inspected, 1 missed, 1 relays' ]
