#!/bin/sh
# Plans a building of three floors of 37 by 61 cells, with 30 rooms, and works the printed steps out
# again from the site file, without using any of the program's code. Then does so with a margin,
# for plans from inside it, and for the examples.
set -eu
folder=$(dirname "$0")
examples=$folder/../examples

check() { awk -f "$folder/check_plan.awk" "$@"; }

# Checks a plan against its site, and that it inspects at least so many rooms.
check_rooms() {
  verdict=$(check "$1" "$2") || { echo "$verdict"; exit 1; }
  echo "$verdict"
  [ "${verdict%% *}" -ge "$3" ]
}

awk 'BEGIN {
  print "relays 8\nbattery 900\nreserve 50\ndrop_cost 2\ninspect_cost 5"
  print "material # 15 concrete\nmaterial = 5 brick"
  symbols = "ABCDEFGHIJKLMNOPQRSTUVWXYZabcd"
  for (n = 1; n <= 30; n++) {
    print "room", substr(symbols, n, 1), "Room", n
    place = n * 37 % 180
    marks[int(place / 60), int(place % 60 / 10) * 6 + 3, place % 10 * 6 + 3] = substr(symbols, n, 1)
  }
  marks[0, 20, 0] = "@"
  for (floor = 0; floor < 3; floor++) {
    marks[floor, 19, 13] = "^"
    print "floor"
    for (row = 0; row <= 36; row++) {
      line = ""
      for (column = 0; column <= 60; column++) {
        cell = "."
        if (row % 6 == 0 && (column % 12 != 2 || row % 36 == 0)) cell = "#"
        if (column % 6 == 0 && (row % 6 != 2 || column % 60 == 0)) cell = "="
        line = line ((floor, row, column) in marks ? marks[floor, row, column] : cell)
      }
      print line
    }
    print "end"
  }
}' > building.site

"$PROGRAM" building.site --effort 2 --steps > building.plan
"$PROGRAM" building.site --effort 2 --steps > repeated.plan
cmp building.plan repeated.plan
check_rooms building.site building.plan 15

# A checker that believed the printed figures would accept these too.
for change in 's/5 brick/5.1 brick/' 's/drop_cost 2/drop_cost 3/' 's/relays 8/relays 1/'; do
  sed "$change" building.site > altered.site
  if check altered.site building.plan > /dev/null; then
    echo "the checker missed $change"
    exit 1
  fi
done

{ cat building.site; echo 'margin 3'; } > margin.site
"$PROGRAM" margin.site --effort 2 --steps > margin.plan
check_rooms margin.site margin.plan 10
if check margin.site building.plan > /dev/null; then echo "the checker missed the margin"; exit 1; fi

# Stops the robot once it has dropped five relays, and plans the rest from there.
grep -v -e '^relays' -e '^battery' building.site > partway.site
awk '/^Every step/ { in_steps = 1 }
  in_steps && $2 == "Inspect" { print "inspected", $3 }
  in_steps && $2 == "Drop" { print "dropped", $4 }
  in_steps && $3 == "R5" { print "robot " $4 "\nrelays 3\nbattery " $5; exit }
' building.plan >> partway.site
figures=$(awk '$1 == "relays" || $1 == "battery" { print "--" $1, $2 }' partway.site)
"$PROGRAM" partway.site $figures --effort 2 --steps > partway.plan
grep -q '5 already down' partway.plan
check partway.site partway.plan

# No margin strands that robot.
"$PROGRAM" partway.site $figures --effort 2 --steps --margin 45 > drive_out.plan
grep -q '^Warning: no way out was found that keeps the margin' drive_out.plan
check partway.site drive_out.plan

# A robot that's upstairs needs new relays to get out. No margin strands it either.
#
# The program is asked for 45 dB, which no way out keeps, and that option overrides the file. The
# checker only reads the file, so the margin there is what the plan still has to have to spare.
plan_upstairs() {
  battery=$1 still_to_spare=$2
  sed -e 's/^relays 8/relays 3/' -e "s/^battery 900/battery $battery/" building.site > upstairs.site
  printf 'robot 2,21,2\nblocked # 1,21,7\nmargin %s\n' "$still_to_spare" >> upstairs.site
  "$PROGRAM" upstairs.site --relays 3 --battery "$battery" --effort 2 --steps --margin 45 \
    > upstairs.plan 2> upstairs.refusal
}

plan_upstairs 900 10
grep -q '^Warning: .* with 10.0 dB to spare' upstairs.plan
check upstairs.site upstairs.plan

# With too little battery it's told what getting out takes, and that and the reserve are enough.
if plan_upstairs 100 0; then echo "50 battery got the robot out"; exit 1; fi
cost=$(
  sed -n 's/.*the best one found takes \([0-9]*\) battery, and 50 can be used$/\1/p' upstairs.refusal
)
[ "$cost" -gt 50 ]
plan_upstairs $((cost + 50)) 0
check upstairs.site upstairs.plan

"$PROGRAM" "$examples/school.txt" --steps > school.plan
check "$examples/school.txt" school.plan

# These three are README.md's.
{ cat "$examples/school.txt"; echo 'margin 3'; } > school_margin.site
"$PROGRAM" school_margin.site --steps > school_margin.plan
[ "$(check school_margin.site school_margin.plan)" = '5 inspected, 2 missed, 4 relays' ]
grep -q '^Battery: 199 of' school_margin.plan

awk 1 "$examples/school.txt" "$examples/partway.txt" |
  sed -e 's/^relays 4/relays 0/' -e 's/^battery 260/battery 165/' > school_partway.site
"$PROGRAM" school_partway.site --relays 0 --battery 165 --steps > school_partway.plan
[ "$(check school_partway.site school_partway.plan)" = '2 inspected, 3 missed, 0 relays' ]

{ cat "$examples/school.txt"; grep '^dropped' "$examples/partway.txt"; } > second_trip.site
echo 'inspected D C T M A' >> second_trip.site
"$PROGRAM" second_trip.site --steps > second_trip.plan
[ "$(check second_trip.site second_trip.plan)" = '1 inspected, 1 missed, 1 relays' ]
