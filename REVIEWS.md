# Reviews

## 2027-01-09, at 24c390c
**No bug was found.**

What was tried:
- 8,000 small random buildings of up to three floors, with margins, blockages, buried relays and
  the robot inside, against a separate radio model and an exhaustive solver. Every step, chain and
  battery figure replayed. Every plan that kept the margin was the best possible, and no refusal or
  warning was needless.
- 900 buildings of up to three floors of 16 by 28, some with costs and counts of a billion, planned
  again from a random step, and then with the way back blocked. None panicked, none lost a room by
  carrying on, and `--effort 100` found no way out that the default had missed.
- Five floors of 100 by 100 with 30 rooms, at margins up to 35 dB and from inside (4 to 44 s), and
  300 relays already down on three floors (1 s). The school's plan is the same on 1, 2 and 4 cores.
- The edges of `margin` and of positions, a byte order mark, CRLF, accents and wide characters, a
  file that's empty, cut short or given twice, a full disk, the report as input, and README.md's
  examples.

### For the owner to decide
These all follow README.md or NOTES.md, but could hurt a user. The worst is first. "Partway" is
`cat examples/school.txt examples/partway.txt | ./relays -`.

1. **A link that cuts through a wall cell's corner may pay nothing for it.** With
   `material # 100 steel` and the rows `@#..`, `....` and `...A`, the line from the entrance to A
   runs through 0.3 m of the steel. The link is reported as -51.2 dBm, with 33.8 dB to spare, as if
   the steel weren't there. No usual margin covers that. Should a link pay for every cell that it
   crosses?
2. **A higher margin can give a much weaker plan.** Partway with `--relays 1 --battery 165`,
   `--margin 5.8` drops the relay, inspects 3 rooms and has 5.8 dB to spare. `--margin 10` keeps
   the relay on board, inspects none, and drives out with 0.4 dB to spare. It warns, but the figure
   that it gives, 0.4, doesn't show that 5.8 was possible. Should such a drive out use the relays
   that the robot carries? (NOTES.md's first question.)
3. **A margin can leave a robot with no plan, though it could get out in contact.** Take `relays 1`,
   `battery 99`, `material # 37 concrete`, `robot 1,3,1` and the rows `@..`, `##.` and `...`. With
   no margin, it gets out with 1.0 dB to spare. With `--margin 3`, it exits with 4 and says "try a
   lower --margin". With `--relays 0` it says the same, though then no margin gives a plan, so the
   message doesn't tell the two apart. (NOTES.md's second question.)
4. **Carrying on trusts the first trip's relays and battery.** Partway with no options plans with
   the file's 4 relays and 260 battery, though all four are down and 165 is left. It tells the
   robot to drop a fifth. The summary's `1 of 4 dropped, 4 already down` and `of 260 used` are the
   only signs. Should a `robot` line ask for both figures afresh?
5. **The reserve is never spent to save the robot.** Partway with `--relays 0 --battery 90` exits
   with 4, since getting out takes 63 and 60 can be used. The message doesn't mention the reserve
   of 30, and no option lowers it, so the file has to be edited.
