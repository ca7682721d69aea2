# Notes

## Rules that must always hold
On a band with ports, each port counts as a signal, here and below.

1. A proposed arrangement connects each signal to exactly one antenna on its band.
2. Bearings wrap correctly through north: 359° and 1° are 2° apart.
3. A swap is recommended only when readings cover the affected directions.
4. A swap is recommended only when it beats the planned arrangement by the required margin.
5. Nobody is told to move a cable whose signal points where the plan says, so one turned antenna is never taken for a swap.
6. Making the listed exchanges, in order, puts each of their signals on its planned antenna.
7. A tower is never passed as correct while one of its signals or ports hasn't been measured.
8. After the listed exchanges, every port of each signal that they touch is on its planned antenna, and no port that pointed as planned has been moved.
9. A port that `--ports` leaves out is never called missing, and its readings never change a measured direction.
10. Naming every port of the plan in `--ports` is the same as giving no `--ports`.
11. No swap is recommended if one angle explains all its band's signals, and one would still be off its azimuth after all the band's swaps, held ones included. An angle explains them if it's within all their ± figures, or if it's one signal's own and leaves none off its azimuth. A signal with no direction suits any angle.
12. No swap is recommended if one of its signals could trade places with a signal outside it, on another antenna, and neither would then be off its azimuth. The other is tried both from its planned antenna and from where another swap has it. One with no direction is never off its azimuth, and a left-out port counts as one.
13. The order of the plan's rows, at one position, never changes a direction, a ± figure, a recommended swap or the exit code.

## Other rules
### The files
- Names are compared exactly, apart from spaces around them. Two of a band's ports can't have the same full name, as port `b/c` of `a` and port `c` of `a/b` would.
- The tower is at the plan's first row, and the other rows have to be within 50 m of it. Azimuths are rounded to whole degrees.
- Readings within 50 m of the tower, with a blank position or strength (whether or not they have names), or of signals that the plan doesn't list are left out, and the report counts them. Otherwise usable ones with a blank or unlisted port are counted after those, and those of a left-out port last. Any other bad row stops the run. A strength has to be from -200 to 0 dBm.
- A bad `--ports` list is refused for having no names, or else for names that are no signal's port, which are all given, or else for the signal in the plan's earliest row, whatever its band, that it leaves with no port.

### Directions
- Readings in the same 20 m square are averaged into one location, and locations are compared in 10° slices. Both are laid out from north.
- An estimate is good to ±10°, ±20°, ±30° or ±45°, or else it's unclear. The figure takes in all the directions that fit the readings about as well. Ports on one antenna don't make each other unclear.
- If over a sixth of a band's locations lack the signal that's most often heard in the rest of their slice, the log has holes, and all the band's signals that were heard are unclear.
- A spot where nothing was heard doesn't cover its direction. So if a signal is off the air and no other reaches its sector, the crew is sent back there, and it isn't called missing.

### Swaps
- An antenna is taken to have as many connectors as its signal has ports. The ports that are found on it never tie or compete with each other, and count as one antenna if it has turned.
- A swap may leave one of its antennas off its azimuth, which is then reported as turned. If it leaves two, or fits no better than the plan, it isn't reported as a swap.
- Each independent group of crossed cables is judged by itself. It's held if any of these is true, and the report gives the first:
  1. A port of one of its signals has no direction, or one that isn't covered.
  2. The plan gives one of its antennas azimuths that differ by more than the tolerance.
  3. It falls short of the margin.
  4. The mount may have turned: one signal's own angle leaves none of the band's off its azimuth, and the swap would leave its signals to one side of their antennas by more than their ± figures, on average.
  5. It would leave a signal's ports pointing different ways.
  6. A second signal points along one of its antennas and fits no other. With ports, it's enough that one of its antennas seems to have turned onto another's azimuth.
  7. Another arrangement fits as well, as when two crossed signals are on antennas that point the same way.
  8. One of its signals has left-out ports, which the report names.
  9. It leaves a port off its antenna's azimuth, and that port may point as another signal with left-out ports does, so the two could be in a ring.
  10. Rule 11 holds it, in the words of reason 4.
  11. Rule 12 holds it, in the words of reason 7.
- Of equally good arrangements, the one that's chosen goes by the order of the signals' names. Lists and exchanges follow the plan's order.
- At the radio, a group's crossed ports are taken in plan order, and each that's still wrong is exchanged with the first wrong port that now feeds the antenna it needs, preferring one that this also puts right.

### Causes
- One drive is enough to call an antenna turned, once its signal is off its azimuth.
- A turned antenna and a wrongly recorded azimuth give the same readings, and so do crossed cables and signals that were written in each other's rows. The report names both causes, unless something else points to the record. It doesn't offer wrong rows if one of a group's signals is split between antennas.
- The record is blamed when it gives one antenna two azimuths, when one antenna's bands point different ways, or when every antenna is off by the same angle.
- An antenna's bands, or a signal's ports, point different ways when one of them is off its azimuth, and two are farther apart than the tolerance and both their ± figures.
- If a signal's ports point different ways, and no recommended or held group has any of them, the crew is told to trace them. No antenna or record is blamed from those ports, or from those that a held group would leave pointing different ways.
- The paragraph on a turned antenna, or on one whose bands point different ways, allows for a crossing with a left-out port if a port in it is off its azimuth, but not off that of a signal of its band that has left-out ports.
- A signal that's never heard, though its sector was covered, is said to be off the air, or misnamed in the plan, or pointing in a direction that wasn't covered, if there is one. If another of its ports was heard, the crew is told to check the missing one's cable instead. Of the readings that were left out, only a left-out port's count as hearing it, and only for that advice.
- The paragraphs on ports to trace and on dead ports follow the band's groups, mixed in plan order, with a signal's before its ports'.
- If left-out ports are all that keeps a tower from passing, a paragraph before the counts says so.
