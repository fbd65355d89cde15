# Reviews

## 2027-01-09, at 24c390c
**No bug was found.**

What was tried:
- 8,000 small random buildings of up to three floors, with margins, blockages, buried relays and
  the robot inside, against a separate radio model and an exhaustive solver. Every step, chain and
  battery figure replayed. Every plan that kept the margin was the best possible, and no refusal or
  warning was needless.
- 900 buildings of up to three floors of 16 by 28, some with costs and counts of a billion, planned
  again from a random step, and then with the way back blocked. None panicked, none lost a room by
  carrying on, and `--effort 100` found no way out that the default had missed.
- Five floors of 100 by 100 with 30 rooms, at margins up to 35 dB and from inside (4 to 44 s), and
  300 relays already down on three floors (1 s). The school's plan is the same on 1, 2 and 4 cores.
- The edges of `margin` and of positions, a byte order mark, CRLF, accents and wide characters, a
  file that's empty, cut short or given twice, a full disk, the report as input, and README.md's
  examples.

### For the owner to decide
These all follow README.md or NOTES.md, but could hurt a user. The worst is first. "Partway" is
`cat examples/school.txt examples/partway.txt | ./relays -`.

1. **A link that cuts through a wall cell's corner may pay nothing for it.** With
   `material # 100 steel` and the rows `@#..`, `....` and `...A`, the line from the entrance to A
   runs through 0.3 m of the steel. The link is reported as -51.2 dBm, with 33.8 dB to spare, as if
   the steel weren't there. No usual margin covers that. Should a link pay for every cell that it
   crosses?
2. **A higher margin can give a much weaker plan.** Partway with `--relays 1 --battery 165`,
   `--margin 5.8` drops the relay, inspects 3 rooms and has 5.8 dB to spare. `--margin 10` keeps
   the relay on board, inspects none, and drives out with 0.4 dB to spare. It warns, but the figure
   that it gives, 0.4, doesn't show that 5.8 was possible. Should such a drive out use the relays
   that the robot carries? (NOTES.md's first question.)
3. **A margin can leave a robot with no plan, though it could get out in contact.** Take `relays 1`,
   `battery 99`, `material # 37 concrete`, `robot 1,3,1` and the rows `@..`, `##.` and `...`. With
   no margin, it gets out with 1.0 dB to spare. With `--margin 3`, it exits with 4 and says "try a
   lower --margin". With `--relays 0` it says the same, though then no margin gives a plan, so the
   message doesn't tell the two apart. (NOTES.md's second question.)
4. **Carrying on trusts the first trip's relays and battery.** Partway with no options plans with
   the file's 4 relays and 260 battery, though all four are down and 165 is left. It tells the
   robot to drop a fifth. The summary's `1 of 4 dropped, 4 already down` and `of 260 used` are the
   only signs. Should a `robot` line ask for both figures afresh?
5. **The reserve is never spent to save the robot.** Partway with `--relays 0 --battery 90` exits
   with 4, since getting out takes 63 and 60 can be used. The message doesn't mention the reserve
   of 30, and no option lowers it, so the file has to be edited.

## 2027-01-09, at fe8ef53
**No bug was found.** The review above judged the search on tiny buildings, so this one tried
buildings of a real size, with rooms and doors, and compared the program's answers with each other.

What was tried:
- 140 buildings of up to three floors of 25 by 41: mirrored, with a relay fewer, with a margin, with
  only what their own plan used, and with missed rooms asked for alone. Some 5,000 more plans, just
  short of relays, were checked for a room that the unused relays could reach.
- About 900 such buildings, planned again from up to three steps of the route. No robot was
  stranded, and one lost a room. In 129 more, a blocked door meant new relays to get out.
- The school with 224 mixes of relays, battery and margin. No plan inspected fewer rooms than
  another that would have fit.
- The ticket's "must hold", against a build of 246d1b7, on 120 buildings, half from inside. With no
  margin the output is identical, and as fast (39.9 s against 39.8 s in all). Wherever
  `weakest_signal -82` gave a plan before, `--margin 3` gives the same steps and strengths.
- Other shapes, for time: 15 floors, 100 rooms, rubble fields, weak radios, 0.25 m cells and a 1 km
  corridor (23 s at worst), and five floors of 101 by 101, also 44 relays deep (51 s at worst).
- Huge and oddly written numbers, Latin-1, UTF-16, a link, a pipe and a folder as the site file.

### For the owner to decide
The five gaps above still stand. README.md or NOTES.md allows these too, but they could hurt a user.
The worst is first.

1. **With a tight battery, a robot that has a safe way out may get no plan, even at
   `--effort 1000`.** This exits with 4, "no way out was found that keeps contact". With
   `--battery 72`, it prints a way out that uses 4 relays and 70 battery, so it fits the file as it
   is, and test/check_plan.awk accepts such a route. README.md's advice, `--effort 100`, doesn't
   help. 2 of the 129 robots were refused at the default effort when given just enough. Should a
   refusal show the nearest way that can be found, and what it takes?

       relays 4
       battery 70
       drop_cost 2
       material # 25 concrete
       material = 8 brick
       material % 12 rubble
       robot 1,5,15
       floor
       #.......=......%..........
       #.....%.=...=.......#####.
       #.......=...........#.....
       #.......=.....=.....#.....
       @.......%........%..#.....
       #.....%.=.....=.....#..%..
       #.......=...........#.....
       #####.###############.####
       #...=.......=.......#.....
       #...=.......=.....%.#.....
       #.%.=...............#.....
       #...=.......=.......#.....
       #.##=.###.##=.======#.....
       #...........=.............
       end

2. **A room can be called out of reach while the robot brings home the relays that would reach
   it.** Take `relays 6`, `battery 5000`, `material # 25 concrete`, `material = 4 brick`, a `room`
   line for each of A to I, and the floor below. The plan drops 4 relays, uses 178 battery, and says
   of I, "no route was found with 6 relays; the best one found to it alone takes 7". Yet the same
   plan, with the last two relays then dropped at 1,10,34 and 1,8,40, reaches I, and `--effort 20`
   inspects all nine. This was seen in four buildings. In the other three, the reason was "it
   didn't fit in this trip", which wasn't so, and in one `--effort 100` didn't help. Apart from
   that, 7 of the 140 buildings had a room said to take more relays than the robot carries, which
   `--rooms` then reached. Should the report suggest `--rooms` or `--effort` there, and should a
   plan with relays left over be searched further?

       #########################################
       #.=.........#D..#...#...=...#.....=.#..I#
       #.=##.=.====#.==#.#.#...=.#.#...=.=.#.#.#
       #.=...=.#...#.....#.....=.#.#.....=.....#
       #.=...=.#.#.#.=.#.#.#.=.=.#.#====.=.#.==#
       @E....=.....#...#A..#...=.#F#.#.....#...#
       #.=====.#...#...#######.=.#.#.#...=.###.#
       #.....=.#.........=...#.=.#.#.....=.#...#
       #####.=.#####.==#.=...#.=.#.#######.#...#
       #....H=.........#C...G....#....B........#
       #########################################

3. **A missing minus sign makes every link 80 dB too strong.** The school with `signal_at_1m 40`
   gets a plan for 6 rooms with 1 relay, "-72.8 dBm at worst", and no warning. The same slip in
   `weakest_signal` is refused. Should a signal above 0 dBm be refused as a likely mistake?
4. **README.md's `cat` can lose a line.** If the site file ends in a comment with no final newline,
   the next file's first line joins the comment. With `// end of site` added to the school in that
   way, and partway.txt less its own first comment, the `blocked` line vanishes, and the plan drives
   through the blocked door to T. Should the command take several files itself?
5. **`--battery` doesn't always override the file.** The school with `battery 20` and
   `--battery 260`, as for a second trip after charging, exits with 2: "the reserve is more than
   the battery". `--help` says "whatever the file says". Should only the final figure be checked,
   as it is for the margin?
