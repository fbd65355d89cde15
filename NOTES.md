# Notes

## Open questions about the spec
- The spec gives no file format, radio model or battery model. README.md has the ones that were
  chosen. The default radio figures are typical of 2.4 GHz, and haven't been measured on the group's
  radios.
- Does the robot pick its relays up again? Here it doesn't: a relay stays where it's dropped, and
  works until the robot is out.
- Are some rooms more urgent than others? Here they all count the same.

## Rules that must always hold
1. The robot is never out of contact. At every step, on the way out too, it has a chain of working
   links to the operator, through relays that it has already dropped.
2. The robot never drops more relays than it carries.
3. The robot always gets back out. The route ends at the entrance, and the whole of it, with every
   drop and inspection, fits in the battery without touching the reserve.
4. The robot can drive the route. It never jumps, and never enters a wall or a blocked passage.
5. No room is forgotten. Each is either inspected, with the robot standing in it, or listed as out
   of reach.
