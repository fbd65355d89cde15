# Notes

## Open questions about the spec
- The spec gives no file format, radio model or battery model. README.md has the ones that were
  chosen. The default radio figures are typical of 2.4 GHz, and haven't been measured on the group's
  radios.
- Is the rule for walls between floors too cautious? A link pays in each cell for the heaviest wall
  on any floor that it spans, even one that it may pass above or below. Knowing how high the radios
  are would allow a few more rooms.
- Does contact have to be checked during a move? Here it's checked in each cell, so at both ends of
  a flight of stairs, but not partway up, and the two ends may use different radios. The alternative
  is to ask for one radio that serves both.
- Can a flight of stairs fall while both of its landings stay open? Here a `^` above a `^` is always
  a flight, and the only way to close it is to block a landing, which closes its other flight too.
- Does the robot use battery while it waits, or more over debris? Here only moves, drops and
  inspections cost any, each at one rate, so `reserve` has to cover the rest.
- Does the robot pick its relays up again? Here it doesn't: a relay stays where it's dropped, and
  works until the robot is out.
- Are some rooms more urgent than others? Here they all count the same.

## Rules that must always hold
1. The robot is never out of contact. At every step, on the way out too, it has a chain of working
   links to the operator, through relays that it has already dropped.
2. The robot never drops more relays than it carries.
3. The robot always gets back out. The route ends at the entrance, and the whole of it, with every
   drop and inspection, fits in the battery without touching the reserve.
4. The robot can drive the route. It never jumps, and never enters a wall or a blocked passage.
5. No room is forgotten. Each is either inspected, with the robot standing in it, or listed as out
   of reach.

## Other rules that a user would notice
- The robot moves north, south, east or west, never diagonally.
- The operator, the relays and the robot have the same radio, and a chain may have any number of
  hops. A relay that's been dropped doesn't block the way.
- Where several chains work, the one shown is the one whose weakest link is strongest. It may go
  through the relays that are down in any order. The Links table gives each relay's link at the
  moment that it's dropped, though a later relay may then serve it better.
- Distance loss is rounded up to a tenth of a dB, and there's none within a meter. A line that
  squeezes diagonally between two wall cells pays for the lighter one, and one that only clips a
  wall's corner may pay nothing for it.
- A symbol is one character, one column wide, and not a digit or one of `.@^*~!`.
- These are refused as likely mistakes: blocking a wall, the entrance or the same cell twice, stairs
  that line up with no others, and a `weakest_signal` above `signal_at_1m`.
- Of the reasons for a missed room, "no open passage" and "the round trip takes at least" are
  certain. The others report what a shorter search found for that room alone.
- With `--rooms`, the other rooms are left out of the whole report, and drawn as plain floor. If
  it's given several times, all the rooms that they name count. An empty one is refused.
- On a map, relays 10 to 99 are shown as a bare number, and later ones as `R+`, in place of the
  cell's symbol. A relay in a room that's out of reach, or in another relay's cell, is named on a
  line below its floor.
- Counts and charges go up to a billion, losses to 1000 dB, and lengths to 1000 m.
