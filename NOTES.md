# Notes

## Rules that must always hold
1. The robot is never out of contact. From wherever it starts, and on the way out too, every step
   has a chain of working links to the operator, through relays that are down and not buried.
2. The robot never drops more relays than it carries now. From inside, that and the battery come
   from the options, and never from the file.
3. The robot always gets back out. The route ends at the entrance, and the whole of it, with every
   drop and inspection, fits in the battery without touching the reserve. With no such route, no
   plan is printed.
4. The robot can drive the route. It never jumps, and never enters a wall or a blocked passage.
5. No room is forgotten. Each that's still to do is either inspected, with the robot standing in it,
   or listed as out of reach.
6. A known way out is never withheld. If the robot can get out in contact through the relays already
   down, within the battery that can be used, a plan is printed at any effort. If a refusal names
   the cost of a way out, with or without new relays, that's more than can be used, and that much
   usable battery gets a plan at the same effort.
7. Every link in each step's chain has the margin to spare above `weakest_signal`, and exactly that
   much is enough. The one exception is that a margin never strands a robot. At the same effort,
   whether there's a plan, and the refusal if there's none, are the same with any margin that's
   allowed. A route that falls short of the margin starts inside, inspects no room, and warns. It
   drops no relay if those already down can bring the robot out.
8. A margin only decides which links a route may rely on. It never changes the strength that's
   reported for a link, or what counts as contact. So a relay already down may be listed with less
   than the margin.

## Other rules that a user would notice

### The robot and the radios
- The robot moves north, south, east or west, never diagonally.
- A `^` above a `^` is always a flight of stairs, and only blocking a landing closes it. Its two
  ends may be served by different radios.
- Only moves, drops and inspections cost battery, each at one rate. Waiting and debris cost none.
- All rooms count the same.
- The operator, the relays and the robot have the same radio. A chain may have any number of hops,
  and go through the relays that are down in any order.
- A relay stays where it's dropped, doesn't block the way, and works until the robot is out. One
  that's already down serves from the first step, even from a cell that the robot can't drive to.
- Distance loss is rounded up to a tenth of a dB, and there's none within a meter. A line that
  squeezes diagonally between two wall cells pays for the lighter one.

### The file and the options
- A symbol is one character, one column wide, and not a digit or one of `.@^*~!`.
- Counts and charges go up to a billion, losses to 1000 dB, and lengths to 1000 m.
- These are refused as likely mistakes: blocking a wall, the entrance or the same cell twice, stairs
  that line up with no others, and a `weakest_signal` above `signal_at_1m`. So are a `dropped`,
  `inspected` or `robot` with nothing after it, a position outside the building or in a wall, the
  robot in a blocked cell, a second `robot` line and an unknown room. Two relays may share a cell,
  and a room may be named twice.
- A `robot` line that names the entrance is the same as none.
- A margin above `signal_at_1m` less `weakest_signal` is refused, unless `--margin` replaces it. A
  negative or malformed one in the file is refused even then.
- A mistake in the file, or a margin that no link could have, is reported before a missing
  `--relays` or `--battery`.
- If `--rooms` is given several times, all the rooms that they name count. An empty one is refused.

### The report
- A room that `--rooms` or `inspected` leaves out is left out of the whole report, and drawn as
  plain floor.
- Relays already down are numbered in the order written, and new ones after them. The summary counts
  those already down, buried ones too, if there are any.
- On a map, relays 10 to 99 are shown as a bare number, and later ones as `R+`, in place of the
  cell's symbol. A relay that's buried, in a room that's out of reach, or in another relay's cell,
  is named on a line below its floor. A cell has signal only from a radio with a working chain at
  the route's end.
- The Links table begins with each relay already down, as it is at the start, with `none` if it's
  buried or has no working chain. It gives each new relay's link at the moment that it's dropped,
  though a later relay may then serve it better.
- In the reason for a missed room, a round trip or a room's own trip runs from the robot, by the
  room, to the entrance, and counts only new relays. An own trip keeps the whole margin, even if the
  plan itself can't.
