# Radio relays for rescue robots

`relays` is a command for teams that send a robot into a building damaged by an earthquake. Thick
walls block the robot's radio, so it carries a few relays, which pass its signal back to the
operator at the entrance. You describe the building and the rooms to inspect. The command plans a
route, and where to drop each relay, so that the robot never loses contact and has the battery to
get back out.

## Making a plan

A site file describes the robot and the building. This one is examples/house.txt:

    relays 2                  // how many the robot carries
    battery 60
    material # 25 concrete    // its symbol, the dB lost in each cell of it, and a name
    material % 12 rubble
    room C Cocina             // its symbol and its name
    room B Bodega
    blocked % 1,2,5           // what blocks it, and one or more of floor,row,column

    floor Planta baja
      #########
      @......B#
      #.#######
      #......C#
      #########
    end

Build the command, and give it the file:

    stet build -o relays
    ./relays examples/house.txt

It prints a summary, a marked map, driving directions, each link's strength, and the rooms that stay
out of reach, with the reason:

    Rooms:   1 of 2 inspected
    Relays:  1 of 2 dropped
    Battery: 18 of 60 used, 42 left (reserve 0)
    Signal:  -76.2 dBm at worst (a link needs -85.0)

    Floor 1: Planta baja
      1       5
    1 ##################
    2 @ * . . !!. . B!##
    3 ##* ##############
    4 ##* * R1* * * C ##
    5 ##################

    @  entrance   ^  stairs   *  route   R1 relay 1 (A1 if it's in room A)   !! blocked passage
    A  inspected room   A! room out of reach   ~  no signal, even with every relay in place

    Route (north is the top of the map, and positions are floor,row,column)
      Start at the entrance, 1,2,1.
        Drive 1 east, 2 south, 2 east (weakest link -76.2 dBm).
      Drop R1 at 1,4,4, leaving 55 battery.
        Drive 4 east (weakest link -76.2 dBm).
      Inspect C (Cocina) at 1,4,8, leaving 51 battery.
        Drive 6 west, 2 north, 1 west (weakest link -76.2 dBm).
      Finish at the entrance.

    Links
      From                 At     To          dBm  To spare
      R1                   1,4,4  operator  -76.2       8.8
      robot in C (Cocina)  1,4,8  R1        -52.1      32.9

    Out of reach
      B (Bodega) at 1,2,8: no open passage leads there.

**The strengths are estimates.** Read [Signal strength](#signal-strength) before you rely on a plan.

You can try other plans without editing the file. examples/school.txt has two floors to try them on:

    ./relays examples/school.txt --margin 3                  # keep 3 dB to spare on every link
    ./relays examples/school.txt --relays 5 --battery 400    # what if it carried more?
    ./relays examples/school.txt --rooms TM --steps          # two rooms, with every step's chain

The planner looks for the most rooms, then the fewest relays, and then the least battery. **Its
search may miss the best plan,** and `--effort 100` searches ten times as long as usual. With 8
relays, three floors of 40 by 60 cells take some 10 seconds, and five of 100 by 100 about a minute.
With 30 relays it takes several times as long, so use `--effort 1` or larger cells beyond that. The
same file and options always give the same plan.

If a plan would bring relays home and miss a room, a second search tries to reach the room with
those. That may miss a route too, and the reason for a missed room comes from a short search. If "no
route was found" to a room that matters, ask for it alone with `--rooms`, which gives it the whole
search.

The command exits with 0 if it printed a plan, even one that misses rooms. It exits with 2 for a
mistake in the input, with 3 if the output couldn't be written, and with 4 if the robot has no safe
way out.

## The site file

A site file has settings, materials, rooms, blocked passages and a grid for each floor, as in the
example above. A comment starts with `//`.

In a grid, `.` is open floor, `@` is the entrance, and `^` is stairs, which lead to a `^` directly
above or below. A room's symbol marks the one cell that it's inspected from. The robot can't enter
any material, so draw a hole or the outdoors as a material that loses 0 dB. List the floors from the
lowest up, all the same size. Indent all of a floor's rows alike, with no blank lines or comments
among them or on its `end` line. Floors, rows and columns count from 1.

| Setting | Default | Meaning |
|-|-|-|
| `relays` | required | how many the robot carries |
| `battery` | required | its charge, in any whole unit |
| `reserve` | 0 | the charge that has to be left when it's back out |
| `drive_cost`, `stairs_cost` | 1, 10 | the charge to move one cell, or one floor |
| `drop_cost`, `inspect_cost` | 0, 0 | the charge to drop a relay, or inspect a room |
| `cell_size`, `floor_height` | 1, 3 | in meters |
| `signal_at_1m` | -40 | the dBm received a meter from a radio, at most 0 |
| `weakest_signal` | -85 | the least dBm at which a link works |
| `margin` | 0 | the dB that every link of the route has to spare above that |
| `distance_loss` | 20 | the dB lost each time the distance grows tenfold |
| `floor_loss` | 20 | the dB lost in each slab between floors, except straight up a stairwell |

A file whose `battery` is below its `reserve` is refused with 2, even with `--battery`, and even if
the robot is inside. So is a `--battery` below the reserve. To spend the reserve, lower it in the
file.

## Signal strength

A link's strength is `signal_at_1m`, less the losses for its distance, its slabs and each wall cell
on the straight line between its ends. Between floors, each cell on that line counts as the heaviest
one in its place on any floor that the link spans. A line that only cuts through a wall cell's
corner may pay nothing for it, however heavy the wall is. **This is an estimate, and with no margin,
plans use links right down to `weakest_signal`.** Measure your own radios and walls, set
`weakest_signal` to what the radios really need, and **add a margin, such as `margin 3`.**

A `signal_at_1m` above 0 is refused as a missing minus sign. For radios that really are stronger,
lower it and `weakest_signal` by the same amount, which gives the same plan.

A margin has at most one decimal, and `--margin` overrides the file's. It may cost rooms, relays or
battery. The school's plan has a link with only 0.4 dB to spare, and 3 dB costs 4 more battery.
`To spare` is still measured from `weakest_signal`, and the map's `~` and the table's `none` still
mean no working chain at all.

## Carrying on from where the robot is

Three optional lines say what has happened so far. `dropped` and `inspected` can be repeated.

| Line | Meaning |
|-|-|
| `dropped 1,7,7 1,3,16` | relays already down, which become R1, R2 and so on |
| `inspected D C` | rooms already done, which are left out unless `--rooms` names them |
| `robot 1,6,9` | where the robot is now, if not at the entrance |

Say that the robot follows the school's plan, drops all four relays, and then finds the workshop's
door blocked. Write down what it has done and found, as examples/partway.txt does:

    blocked % 2,8,11
    dropped 1,7,7 1,3,16 1,6,25 2,7,16
    inspected D C
    robot 2,7,11

Add that to the site file, and give the relays and the battery that the robot has **now**:

    awk 1 examples/school.txt examples/partway.txt | ./relays - --relays 0 --battery 165

`awk 1` ends each file with a newline. `cat` doesn't, so a comment on the first file's last line
could swallow the next line, and the plan would then drive through the blocked door.

The new route starts at 2,7,11, inspects M and A, and ends at the entrance, where the operator
stays. With the robot inside, both options are required, and the command exits with 2 if either is
missing. For a second trip, leave out `robot`. With those four relays down, one more reaches the
laboratory.

Relays already down cost no battery, and only new ones count toward the fewest relays. One with no
working chain serves nobody until a new relay joins it up. One in a blocked cell is buried: it keeps
its number, and never serves.

A margin never strands a robot. If no way out is found that keeps the margin, the plan only drives
out, and inspects no room. If the relays already down can bring the robot out, it drops none, and
has as much to spare as they and the battery allow. If they can't, it has the most to spare that can
be found with new ones, then the fewest relays, and then the least battery. A `Warning:` line in the
summary gives what it has to spare. Pass that as `--margin` to plan for rooms too.

If getting out takes new relays, the search looks for such a route. With no safe way out, the
command prints no plan, and gives the first of these that applies:

1. `the robot has no contact at 1,6,9`
2. `no open passage leads out`
3. `getting out takes at least 9 battery, and 8 can be used`, by the cheapest drive, whatever the
   signal
4. `no way out was found that keeps contact`. The relays already down aren't enough, but the search
   may have missed a way with new ones, so try `--effort 100`. If it found a way that the relays
   allow and the battery doesn't, it adds `the best one found takes 11 battery, and 10 can be used`.
   That way needn't keep the margin. To spend the reserve on it, lower the file's `reserve`.

## What's proved and what's tested

The proofs start after the file and the options are read, and stop before the plan is turned into
text. They go by the estimated strengths above, and can't say whether those fit a real building.

**Checked on every run, by a proved checker.** Every route goes through a checker (src/plan.stet),
and the program stops rather than print one that's refused. It's proved that a report is only
written for a plan that keeps these rules:

- Every step, including the way out, has a chain of working links to the operator, using only relays
  that are down by then and aren't buried.
- Every link in those chains has the margin to spare. The one exception is a route from inside that
  inspects no room, and that only drops a relay if there's no safe way out without one.
- The robot drops no more relays than it carries now.
- The route starts where the robot is, and ends at the entrance. Each move, drop and inspection is
  paid for, and the battery never goes below the reserve.
- Each move is to a neighboring open cell or along stairs, and the robot is in a room to inspect it.

A step is a whole move, so contact is checked in each cell, and not between two.

**Proved.** These hold unless the program crashes or the checker stops it. That neither happens is
only tested.

- A plan from inside goes by `--relays` and `--battery`, and never by the file's figures.
- A robot gets a plan if it's at the entrance, or if it can get out in contact through the relays
  already down, within the battery that can be used. That holds at any effort, and with any margin.
- If a plan doesn't keep the margin, no safe way out through the relays already down has more to
  spare. A way out that drops new relays might.
- If the planner says that the robot has no contact, or that no passage leads out, that's so. If it
  says that getting out takes at least some battery, every way out takes that much, and that's more
  than can be used. If it gives the battery for the best way out that it found, that's more than can
  be used too.
- At each step, no chain through the relays that are down has a stronger weakest link than the one
  in the plan.
- Each room that was to be done is either inspected or listed as out of reach, and never both.
- If a room's reason is "no open passage", no route at all enters it. If it's "the round trip takes
  at least" some battery, every trip that inspects the room takes that much, and that's more than
  can be used. With any other reason, a better plan might reach the room.
- A link pays for its slabs, and for the wall cells on a line that's drawn one cell at a time, as
  src/radio_model.stet spells out. That line can miss a wall's corner. The search and the maps judge
  a single link by the same strength as the checker. The loss for distance is only tested.

**Only tested.** Tests check the rest, on written cases and on generated buildings.

- Reading the file and the options is only tested, and so is all that's printed. A test drives by
  the printed directions, with its own models of the robot and the radio. It checks every position,
  battery figure, chain, link, map mark and warning against that drive. It does so from the entrance
  and from inside, with and without relays already down, and with and without a margin.
- test/large.sh works out every step's position, battery and links again from the site file, for the
  school and for a large building of three floors. It does so from the entrance, from partway and
  with a margin, and it replays ways out that take new relays.
- The loss for distance is compared with exact arithmetic. The model is checked to charge for each
  wall cell whose middle a link goes through, however high the radios are held.
- A missed room gets a certain reason wherever one applies, with the exact figure. A room's own trip
  keeps the margin, and takes the relays and battery that are stated. "No route was found" doesn't
  mean that there's none.
- A robot with no way out is given the first reason that applies, with the exact figure. If it's
  told the cost of the best way found, that much battery gets it a plan, and in small buildings no
  way out takes less.
- If getting out takes new relays, a robot that gets a plan with no margin gets one with any margin.
- In small buildings, the plan is compared with the best of all possible routes. That includes
  relays already down, robots that can't get out without new ones, and margins, of which the plan
  has to keep as much as the rules above allow.
- In buildings of a real size, a robot with just the relays and battery of a known way out gets a
  plan. With ample battery, no room is missed that one or two of the relays brought home would
  reach.
