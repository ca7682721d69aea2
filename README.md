# crossed

After maintenance, a cell tower may send a signal through the wrong antenna. This command finds such crossed cables before anyone climbs. It compares the tower's plan with signal strengths measured on a drive around it, and estimates where each signal points. Then it reports the cables to exchange, any turned antenna or mistaken record, and the directions that need more readings.

It has been tried only on simulated drives, so read its [limits](#limits) before you act on a report.

## Running it
From the top of this project, build it and give it a plan and a drive's readings:

    stet build
    tmp/main examples/plan.csv examples/readings.csv

That prints:

    The tower doesn't match its plan.

    Band 800, from 100 locations
    signal  antenna  planned   measured  finding
    101     A           350°  110° ±10°  crossed, on antenna B
    102     B           110°  349° ±10°  crossed, on antenna A
    103     C           230°  266° ±10°  points elsewhere

    The cables at antennas A and B are crossed. That fits 120° per cable better than
    the plan, and the margin is 30°. Signals that were written in the wrong rows of
    the plan would look the same, so check those first. Then:
      1. Exchange the band 800 cables at antennas A and B.

    Band 1800, from 100 locations
    signal  antenna  planned   measured  finding
    201     A           350°  351° ±10°  as planned
    202     B           110°  111° ±10°  as planned
    203     C           230°  266° ±10°  points elsewhere

    Antenna C has turned about 36° clockwise, or its azimuth was recorded wrongly:
    signal 103 on band 800 points to 266° (plan: 230°) and signal 203 on band 1800
    points to 266° (plan: 230°). No exchange of cables mends that. Check it with a
    compass.

    Used 560 readings.

It exits with 0 if every signal points as planned, 1 if the tower doesn't match its plan, as here, 2 for bad input, and 3 if the readings don't settle it. To build it for shipping, run `stet release -o out/crossed`.

## The two files
Both are CSV in UTF-8, with a header that repeats no name. Columns may be in any order, and others are ignored.

**The plan** has a row for each signal: `band,signal,antenna,azimuth,latitude,longitude`. An azimuth is in degrees clockwise from true north, and the position is the tower's. Give an antenna that carries several bands the same name on each, and separate antennas different names. Comparing an antenna's bands is what tells a turned antenna from a mistaken record.

**The readings** have a row for each signal heard at each spot: `latitude,longitude,band,signal,dbm`. Log every signal that the receiver hears, since the strongest alone gives nothing to compare. A scanner that takes the signals in turn has to get through a band's within about 10 m, or they come out as unclear.

| Option | Default | Meaning |
|-|-|-|
| `--margin` | 30 | Degrees by which a swap has to fit better than the plan, for each cable that it moves |
| `--tolerance` | 20 | Degrees that a signal may point from its azimuth |
| `--locations` | 5 | Locations needed in each 40° arc ahead of a direction and on either side, to cover it |
| `--max-distance` | 10000 | Meters beyond which readings are left out |
| `--ports` | all | The ports to judge, separated by spaces, as in `--ports "0 1"` |

## When it won't say
**A direction is unclear** if the readings allow another that's 45° or more from it. A signal is off its azimuth only if it's farther from it than both the tolerance and its ± figure.

**A swap is held,** with the words "Don't exchange yet", if the readings don't cover it, the plan contradicts itself, or it falls short of the margin. It's also held if something else would look the same, such as a mistake about north, a turned mount or a ring of three cables. The report gives one reason, and says what to do next. [NOTES.md](NOTES.md) lists the reasons exactly.

## Ports
A sector has a cable for each transmit port, and often just one is crossed. To find it, give the plan a `ports` column, with each signal's port names separated by spaces, and give the readings a `port` column:

    band,signal,ports,antenna,azimuth,latitude,longitude
    800,101,0 1,A,0,52.0,5.0
    800,102,0 1,B,120,52.0,5.0
    800,103,0 1,C,240,52.0,5.0

    latitude,longitude,band,signal,port,dbm
    52.00385,5.00000,800,101,0,-82
    52.00385,5.00000,800,101,1,-111

Signals may have different numbers of ports, but a band has them on all its rows or on none. On a band with ports, a reading with no listed port is left out and counted. Other bands ignore the `port` column.

Each port is judged as a signal is, and has its own row. The [report](examples/ports/report.txt) from `tmp/main examples/ports/plan.csv examples/ports/readings.csv` includes these lines:

    signal  antenna  planned   measured  finding
    101/0   A             0°    0° ±10°  as planned
    101/1   A             0°  121° ±10°  crossed, on antenna B
    102/0   B           120°    2° ±10°  crossed, on antenna A
    102/1   B           120°  120° ±10°  as planned

      1. Exchange the band 800 cables at radio ports 101/1 and 102/0.

Make the exchanges at the radio, and in order, since readings can't tell an antenna's connectors apart. Crossed ports that are linked by a signal or an exchange are one group, which is recommended or held as a whole. Half a repair would split a sector, so a group is held until every port of its signals has a covered direction, and the exchanges would leave each signal's ports pointing together. The report also names a signal whose ports point different ways for no reason that it can find, and a port that wasn't heard though its signal was.

### A scanner that logs only some ports
Name the ports that it logs, in any order, as in `--ports "0 1"`. On every band with ports, only those are judged. The others have no row and are never called missing, and their readings are left out and counted. A paragraph after the band's table lists them:

    Left out by --ports: 101/2, 101/3, 102/2, 102/3, 103/2 and 103/3.

It's bad input if the list is empty, has a name that's no signal's port, or leaves a signal with none of its ports.

A left-out port hasn't been measured, and could be on any antenna. So:
- The tower can't pass. If everything that was judged points as planned, it exits with 3.
- Crossed ports are reported, but their exchange is held if one of their signals has a left-out port, or if a left-out port and a turned antenna could explain them instead.
- A named port that's crossed with a left-out one is seen to point elsewhere, but not to be crossed. If all of its signal's named ports point that way, the report blames the antenna or its record, but warns that a crossing with a left-out port would look the same.

A left-out port's readings do show that its signal is on the air, so if a named port of that signal is missing, the crew is told to check its cable.

## What's proved
The proofs cover how the report follows from the plan and the measured directions. They don't show that those directions are right, or that a signal is really on the antenna where the report finds it. So a correct tower can be called faulty, and an exchange can leave cables crossed.

It's proved that each band is judged on its own locations and azimuths, by the `--margin`, `--tolerance` and `--locations` that you gave, and that the report and the exit code come from that judgment. On a band with ports, each port counts as a signal, and each connector as an antenna.

**Swaps**
- Every arrangement of a band's cables has each signal on exactly one antenna, and no cable is in two swaps. No band of an accepted plan has two signals or two antennas of one name, or a signal with two ports of one name, or ports on only some signals.
- A swap is recommended only if, for each signal that it moves, readings cover both its planned and its measured direction, and the two differ by more than both the tolerance and the estimate's ± figure. So a signal that's measured to point as planned is never moved.
- A swap is recommended only if it fits the measured directions better than the plan does, by the margin for each cable, and the plan doesn't contradict itself about its antennas.
- No swap is recommended if one angle explains all its band's measured signals, and one would still be off its azimuth after all the band's swaps, held ones included. That's for an angle that's within every ± figure, or that's one signal's own and leaves none off.
- No swap is recommended if one of its signals could trade places with a judged signal outside it, on another antenna, and neither would then be off its azimuth.
- A swap that's held back still fits the measured directions better than the plan does.
- If a swap's signals are where the report finds them, its exchanges, made in order, put them on their planned antennas. They touch no other cable, whatever else is crossed.

**Ports**
- All of a signal's crossed ports are in one group.
- If the ports of a group's signals are where the report finds them, its exchanges at the radio, made in order, put them all on their planned antennas. They move no other port, whatever else is crossed.
- A group is recommended only if readings cover the planned and the measured direction of every port of its signals.
- A group is recommended only if the ports found on each of its antennas point together: either none is clearly off the azimuth, or no two are farther apart than the tolerance and both their ± figures.
- If a signal's ports point different ways and have to be traced, the tower is faulty.
- A band with one signal gets no directions, however many ports it has.

**`--ports`**
- The plan that's judged has just the named ports and the signals without ports, in the plan's order, and all its other ports are left out. Naming every port leaves the plan as it was.
- A list of names is refused just when one is no signal's port, or a signal would have no port left.
- No recommended swap moves a port of a signal that has a left-out one.

**The report**
- Its numbered steps are the exchanges of the recommended swaps, with their band's name and their antennas' or ports': all of them, in order, and no others.
- A signal's finding is "crossed" just when a recommended swap moves it, and then names the antenna that the swap has it on.
- It's "as planned" just when the signal was measured within the tolerance of its azimuth, with both directions covered, however large its ± figure. It's "missing" just when it's listed as not heard, though its azimuth was covered.
- A tower passes just when every signal is as planned, no port is left out, and no antenna or record is blamed. It's faulty just when one is blamed, or a signal is missing, or a signal is clearly off its azimuth with both directions covered.
- The arcs to drive are just those in which a planned or a measured direction is short of locations. Printing them is only tested.

**North**
- The angle between two whole-degree bearings is the shorter way round, through north too.
- Turning a band's azimuths, locations and measured directions together, by any whole number of degrees, changes neither its swaps nor which of them are recommended.

The proofs don't rule out a crash. Indexes and arithmetic that the compiler can't prove safe are checked at run time.

## What's only tested
- The measured directions are only tested. That takes in reading the files, turning positions into bearings, and the estimates with their ± figures. The tests use simulated drives with noise, gaps, weak signals, mixed beamwidths and holes in the log.
- Tests check that real swaps are found, and that the search for an arrangement matches trying every one.
- Tests check the other reasons to hold a swap, such as a tie between two arrangements, or signals that would all be left to one side of their antennas. They also check which reason the report gives when there are several.
- Tests check that the order of the plan's rows, at one position, changes no direction, ± figure, recommended swap or exit code.
- Tests check that crossed ports are found, which ports are paired in each exchange, that ports on one antenna aren't a tie, and which signals are said to be split or to have a dead port. They make the exchanges on the true wiring of 3,000 made-up towers, with and without left-out ports.
- The rest of `--ports` is only tested: splitting the list into names, refusing an empty one, the refusals' wording, that a left-out port's readings change no direction, the paragraphs that allow for such a port, and holding a group that could be a ring through one.
- Tests check which antenna or record is blamed, and so how a turned antenna is told from a mistaken record.
- The rest of the report is only tested: its headline, putting each finding in its row, the tables' other cells, the printed arcs, and its paragraphs, none of which may ask for an exchange. Tests read it back as a crew would, on 400 made-up towers.
- Tests check that a whole tower and its drive, turned together, get the same findings. From the measured directions on, they try every angle. From the files, they try clear drives at ten angles, and borderline ones at multiples of 10°.

## Limits
The figures here come from simulated drives and towers.

**An exchange can be wrong.**
- Turned antennas, or a mount that has turned by about a whole sector, can get sound cables exchanged. Two turned antennas do so if one has landed on the other's azimuth, even when another band points to the turn, since swaps are judged band by band.
- A swap is held for a turned mount only if the angle is within every ± figure, or is one signal's own. So signals that are 120°, 120° and 155° round, each ±10°, get their ring's exchanges and a turned antenna, though 138° is within the tolerance of all three.
- Bands that share one feeder each get its exchange, which should be made only once.
- A ring of four or more cables through antennas that are close together can be taken for a shorter one, whose exchanges don't mend it. That happened to 61 of 30,000 rings of four at random azimuths.
- An unmeasured port, a ring of crossed cables and a turned antenna can together look like one crossed pair. Of 60,000 towers with ports and mixed faults, 11 were left with a port on the wrong antenna. With ports left out, 2,380 of 60,000 got exchanges, and 3 of those were left so.

**The wrong thing can be blamed.**
- A wrong position for the tower, a signal that goes off the air during the drive, 0 dBm written for "not heard", or a neighbor with the same signal names can get a sound antenna blamed.
- A swap between two turned antennas can be blamed on their records.
- A plan without ports averages a log's ports, so a crossed pair can read as turned antennas.
- In a ring through a left-out port, only a port that points along a signal with left-out ports gets the warning about `--ports`. One that's on the antenna of a signal without any is still told that "No exchange of cables mends that".
- A direction can be out by more than both its ± figure and 20°. In 800 noisy drives for each kind of tower, that never happened with three even sectors, even with beams from 33° to 90° or one signal 10 to 40 dB down. It happened on 6 where half the drives were very noisy and missed weak signals. With two to four antennas at any azimuths it happened on 4 to 8, mostly where they were wide or close together.

**Some towers can't be settled.**
- Directions are often unclear where one side of the tower has no strong signal. Two 65° antennas that are 70° apart or less, on a band with no others, are usually unclear however long the drive, and so is a signal that's over 30 dB down. Two that stand back to back sometimes are.
- A band with one signal can't be measured, so its tower never passes.
- Readings can't show a crossing between two antennas that point the same way. A real swap is held if one of its antennas points within about the tolerance of another, or within the ± figures if they're wider. Trace those cables by hand.
- A correct tower doesn't always pass. On 100 drives at each of two levels of noise, four-port towers passed 100 and 99 times, and those without ports 100 and 95 times. With a receiver that also missed weak signals, they passed 86 and 96 times, and were called faulty 3 times and once. In those three trials, one crossed pair among twelve ports got its exchange 100, 100 and 98 times.
- A borderline finding can change if the signals are renamed, since they're measured in the order of their names. It can also change if the same tower and drive face another way.

**Large bands are slow.** Ten million readings take about 4 s and 300 MB. A band of 12 signals takes 0.8 s, and one of 36 takes 14 s. A band of 12 ports takes 1 s, one of 24 takes 7 s, and one of 48 takes 70 s.
