# awk -f check_plan.awk SITE PLAN
# Replays a plan's table of steps on the site file, by README.md's models and none of the program's
# code. It works out every position, battery figure and link itself. Signals are in tenths of a dB,
# a cell is "floor,row,column", and the site's symbols have to be ASCII.

function refuse(why) { print why ": " $0; failed = 1; exit 1 }
function abs(x) { return x < 0 ? -x : x }
function min(a, b) { return a < b ? a : b }
function max(a, b) { return a > b ? a : b }
function nearest(x) { return x < 0 ? -int(0.5 - x) : int(x + 0.5) }
function tenths(decibels) { return nearest(10 * decibels) }

function is_open(at) { return (at in cell) && !(cell[at] in material) && !(at in blocked) }
function is_stairs(at) { return is_open(at) && cell[at] == "^" }

# The heaviest cell in this row and column, on the floors from a's to b's.
function loss(a, b, row, column,    floor, at, symbol, worst) {
  for (floor = min(a[1], b[1]); floor <= max(a[1], b[1]); floor++) {
    at = floor "," row "," column
    symbol = (at in blocked) ? blocked[at] : cell[at]
    if (symbol in material) worst = max(worst, material[symbol])
  }
  return worst + 0
}

function walls(a, b,    count, n, row, column, last_row, last_column, total) {
  count = max(abs(b[2] - a[2]), abs(b[3] - a[3]))
  total = loss(a, b, last_row = a[2], last_column = a[3])
  for (n = 1; n <= count; n++) {
    row = a[2] + nearest((b[2] - a[2]) * n / count)
    column = a[3] + nearest((b[3] - a[3]) * n / count)
    if (row != last_row && column != last_column) {
      total += min(loss(a, b, row, last_column), loss(a, b, last_row, column))
    }
    total += loss(a, b, last_row = row, last_column = column)
  }
  return total
}

function signal(from, to,    a, b, floor, top, worst, slabs, shaft, has_stairs, meters, fading) {
  split(from, a, ",")
  split(to, b, ",")
  top = max(a[1], b[1])
  shaft = "," a[2] "," a[3]
  worst = max(walls(a, b), walls(b, a))
  for (floor = min(a[1], b[1]); floor < top; floor++) {
    has_stairs = is_stairs(floor shaft) && is_stairs((floor + 1) shaft)
    if (a[2] != b[2] || a[3] != b[3] || !has_stairs) slabs += tenths(setting["floor_loss"])
  }
  meters = ((a[2] - b[2]) ^ 2 + (a[3] - b[3]) ^ 2) * setting["cell_size"] ^ 2
  meters = sqrt(meters + ((a[1] - b[1]) * setting["floor_height"]) ^ 2)

  # The float's own error mustn't round a whole number of tenths up to the next.
  fading = tenths(setting["distance_loss"]) * log(max(meters, 1)) / log(10) - 1e-11
  if (fading > int(fading)) fading++
  return tenths(setting["signal_at_1m"]) - int(fading) - slabs - worst
}

function drive(heading,    from, at, by) {
  if (!(heading in offset)) refuse("not a heading")
  split(from = here, at, ",")
  split(offset[heading], by, ",")
  here = (at[1] + by[1]) "," (at[2] + by[2]) "," (at[3] + by[3])
  if (!is_open(here)) refuse("into a wall")
  if (by[1] != 0 && !(is_stairs(from) && is_stairs(here))) refuse("no stairs")
  battery -= setting[by[1] != 0 ? "stairs_cost" : "drive_cost"]
}

# The chain is in the fields from `first` on, as in (-40.0) R1 (-46.1) operator.
function check_chain(first,    i, near, strength) {
  near = here
  for (i = first; i < NF; i += 2) {
    if (!($(i + 1) in radio)) refuse("a relay that is not there yet")
    if (radio[$(i + 1)] in blocked) refuse("a buried relay")
    strength = signal(near, radio[$(i + 1)])
    if (strength != tenths(substr($i, 2) + 0)) refuse("a link should be " strength / 10)
    if (strength < tenths(setting["weakest_signal"])) refuse("a dead link")
    if (strength < tenths(setting["weakest_signal"] + setting["margin"])) refuse("no margin")
    near = radio[$(i + 1)]
  }
  if ($NF != "operator") refuse("no chain")
}

BEGIN {
  count = split("reserve 0 drive_cost 1 stairs_cost 10 drop_cost 0 inspect_cost 0 cell_size 1" \
    " floor_height 3 signal_at_1m -40 weakest_signal -85 distance_loss 20 floor_loss 20" \
    " margin 0", words)
  for (i = 1; i < count; i += 2) setting[words[i]] = words[i + 1] + 0
  count = split("north 0,-1,0 south 0,1,0 east 0,0,1 west 0,0,-1" \
    " upstairs 1,0,0 downstairs -1,0,0", words)
  for (i = 1; i < count; i += 2) offset[words[i]] = words[i + 1]
}

# The site file.
NR == FNR && in_grid {
  if ($1 == "end") { in_grid = 0; next }
  rows++
  for (i = 1; i <= length($1); i++) cell[floors "," rows "," i] = substr($1, i, 1)
  if (index($1, "@")) radio["operator"] = floors "," rows "," index($1, "@")
  next
}

NR == FNR {
  sub(/\/\/.*/, "")
  if ($1 == "floor") { in_grid = 1; floors++; rows = 0 }
  else if ($1 == "material") material[$2] = tenths($3)
  else if ($1 == "room") unaccounted[$2] = 1
  else if ($1 == "blocked") for (i = 3; i <= NF; i++) blocked[$i] = $2
  else if ($1 == "dropped") for (i = 2; i <= NF; i++) radio["R" (++already_down)] = $i
  else if ($1 == "inspected") for (i = 2; i <= NF; i++) done[$i] = 1
  else if ($1 == "robot") start = $2
  else if (NF == 2) setting[$1] = $2 + 0
  next
}

# The plan.
FNR == 1 {
  for (symbol in done) delete unaccounted[symbol]
  here = start != "" ? start : radio["operator"]
  battery = setting["battery"]
}

/^Out of reach/ { section = "missed"; next }
/^Every step/ { section = "steps"; next }

section == "missed" && NF > 0 {
  if (!($1 in unaccounted)) refuse("not a room, or listed twice")
  delete unaccounted[$1]
  missed++
}

section == "steps" && $1 ~ /^[0-9]+$/ {
  if ($1 != steps++) refuse("a step is missing")
  if ($2 == "Drive") drive($3)
  if ($2 == "Drop") battery -= setting["drop_cost"]
  if ($2 == "Inspect") {
    if (cell[here] != $3) refuse("not in the room")
    if (!($3 in unaccounted)) refuse("already inspected, or listed as out of reach")
    delete unaccounted[$3]
    battery -= setting["inspect_cost"]
    inspected++
  }

  for (i = NF; i > 2 && $i != "robot"; i--) {}
  if ($(i - 2) != here) refuse("the robot should be at " here)
  if ($(i - 1) != battery) refuse("the battery should be " battery)
  if (battery < setting["reserve"]) refuse("into the reserve")
  check_chain(i + 1)

  if ($2 == "Drop") {
    if (++relays > setting["relays"]) refuse("too many relays")
    radio["R" (already_down + relays)] = here
  }
}

END {
  if (failed) exit 1
  if (here != radio["operator"]) refuse("not back at the entrance")
  for (symbol in unaccounted) refuse("room " symbol " is forgotten")
  print inspected + 0 " inspected, " missed + 0 " missed, " relays + 0 " relays"
}
