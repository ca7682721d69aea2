# Notes

## Rules that must always hold
On a band with ports, each port counts as a signal, here and below.

1. A proposed arrangement connects each signal to exactly one antenna on its band.
2. Bearings wrap correctly through north: 359° and 1° are 2° apart.
3. A swap is recommended only when readings cover the affected directions.
4. A swap is recommended only when it beats the planned arrangement by the required margin.
5. Nobody is told to move a cable whose signal points where the plan says, so one turned antenna is never taken for a swap.
6. Making the listed exchanges, in order, puts each of their signals on its planned antenna.
7. A tower is never passed as correct while one of its signals or ports hasn't been measured.
8. After the listed exchanges, every port of each signal that they touch is on its planned antenna, and no port that pointed as planned has been moved.
9. A port that `--ports` leaves out is never called missing, and its readings never change a measured direction.
10. Naming every port of the plan in `--ports` is the same as giving no `--ports`.
11. No swap is recommended if one angle explains all its band's signals, and one would still be off its azimuth after all the band's swaps.
12. No swap is recommended if one of its signals could trade places with a signal outside it, on another antenna, and neither would then be off its azimuth.
13. The order of the plan's rows, at one position, never changes a direction, a ± figure, a recommended swap or the exit code.

## Other rules
- A swap has to bring the signals closer to their antennas' directions by 30° for each cable that it moves, or by `--margin`.
- Readings cover a direction when there are 5 locations, or `--locations`, in each of three arcs: ahead of it, and on either flank, out to 60°.
- A spot where nothing was heard doesn't cover its direction. So if a signal is off the air and no other reaches its sector, the crew is sent back there, and it isn't called missing.
- Readings in the same 20 m square are averaged into one location.
- Locations are compared in 10° slices. Slices and squares are laid out from north, so the same tower and drive, facing another way, can get slightly different estimates, and a borderline finding can change with them.
- Readings within 50 m of the tower, with a blank position or strength (whether or not they have names), or of signals that the plan doesn't list are left out, and the report counts them. Any other bad row stops the run. A strength has to be from -200 to 0 dBm.
- Names are compared exactly, apart from spaces around them. A band lists each signal and each antenna once.
- The tower is at the plan's first row, and the other rows have to be within 50 m of it. Azimuths are rounded to whole degrees.
- Signals are measured, and equally good arrangements chosen, in the order of the signals' names. So renaming them can change a borderline finding. Lists and exchanges follow the plan's order.
- An estimate is good to ±10°, ±20°, ±30° or ±45°, or else it's unclear. A signal is off its azimuth only if it's farther from it than both that figure and the tolerance. It's as planned if it's within the tolerance, even at ±45°.
- If quite different directions fit the readings about as well, as they can when one side of the tower has no strong signal, the ± figure takes them all in, or else the signal is unclear.
- One drive is enough to call an antenna turned, once its signal is off its azimuth.
- If over a sixth of a band's locations lack the signal that's most often heard in the rest of their slice, the log has holes, and all the band's signals that were heard are unclear.
- A band with one signal can't be measured, so its tower never passes.
- Each independent group of crossed cables has to meet the margin and be covered by itself.
- A swap may leave one of its antennas off its azimuth, which is then reported as turned. If it leaves two, or fits no better than the plan, it isn't reported as a swap.
- A swap is held back if the plan gives one of its antennas azimuths that differ by more than the tolerance, or if a second signal points along one of its antennas and fits no other.
- A swap is held back if one angle explains all its band's signals, and the swap would leave them to one side of their antennas by more than their ± figures, on average. The whole mount may have turned instead.
- A swap is also held back, in the same words, if rule 11 says so and nothing else holds it. The band's swaps there include those that are held.
- One angle explains a band's signals if it's within all their ± figures, or if it's one signal's own and leaves none off its azimuth. A signal with no direction suits any angle.
- A swap is held back if another arrangement fits as well, as when two crossed signals are on antennas that point the same way.
- A swap is also held back, in the same words, if rule 12 says so and nothing else holds it, rule 11 included. The signal outside it is tried both from its planned antenna and from where another swap has it. One with no direction is never off its azimuth.
- A swap isn't held just because turned antennas would look the same. A mount that has turned by a whole sector, to within the ± figures, reads as crossed cables. So do two turned antennas if one has landed on the other's azimuth, even when another band points to the turn, since swaps are judged band by band.
- A turned antenna and a wrongly recorded azimuth give the same readings, and so do crossed cables and signals that were written in each other's rows. The report names both causes, unless something else points to the record.
- The record is blamed when it gives one antenna two azimuths, when one antenna's bands point different ways, or when every antenna is off by the same angle.
- An antenna's bands point different ways when one of them is off its azimuth, and two are farther apart than the tolerance and both their ± figures.
- A signal that's never heard, though its sector was covered, is a fault: it's off the air, or the plan misnames it, or it points in a direction that wasn't covered, if there is one. Readings that were left out don't count as hearing it, except as under `--ports` below.

### Ports
- A signal lists each port once, and two of a band's ports can't have the same full name, as port `b/c` of `a` and port `c` of `a/b` would. A band has ports on all its rows or on none.
- On a band with ports, an otherwise usable reading with a blank or unlisted port is left out, and counted after the other reasons, apart from `--ports`. Other bands ignore the `port` column.
- A band with one signal can't be measured, however many ports it has.
- An antenna is taken to have as many connectors as its signal has ports.
- Ports that are found on one antenna are never a tie or rivals, don't make each other unclear, and count as one antenna if it has turned.
- Crossed ports that are linked by a signal or an exchange are one group. It meets the margin, and is recommended or held, as a whole.
- A group is held unless every port of its signals has a covered direction, and the exchanges leave each signal's ports pointing together.
- A group is also held if one of its antennas seems to have turned onto another's azimuth, since a port could then be left on the wrong one unseen. Without ports, such a swap is recommended.
- Ports are compared as an antenna's bands are, so those that are all within the tolerance of their azimuth point together.
- Exchanges are made at the radio. A group's crossed ports are taken in plan order, and each that's still wrong is exchanged with the first wrong port that now feeds the antenna it needs, preferring one that this also puts right.
- Wrong rows of the plan aren't offered as a cause if one of a group's signals is split between antennas.
- If a signal's ports point different ways, and no recommended or held group has any of them, the tower is faulty, and the crew is told to trace them. No antenna or record is blamed from those ports, or from those that a held group would leave pointing different ways.
- If a port is missing, but another of its signal's was heard, the crew is told to check its cable.
- Those two kinds of paragraph follow the band's groups, mixed in plan order, with a signal's before its ports'.

### `--ports`
- On every band with ports, only the named ports are judged, and have a row. The band's others are listed straight after its table, in plan order.
- An otherwise usable reading of a left-out port is left out too, and counted after all the other counts. It counts as hearing its signal only in that a missing port is then told to have its cable checked.
- A list is refused if it has no names, or else if it has names that no signal has as a port, which are all given, or else if it leaves a signal with none of its ports. The first such signal is the one in the plan's earliest row, whatever its band.
- A left-out port hasn't been measured. If that's all that keeps a tower from passing, a paragraph before the counts says so, and the exit code is 3.
- A group that would otherwise be recommended is held if one of its signals has a left-out port, and the report names those ports.
- Another signal's left-out ports hold such a group if it leaves a port off its antenna's azimuth, and that port may point as that signal does. It could then be on that signal's antenna, in a ring with a left-out port.
- Otherwise they hold it only by rule 12, in which a left-out port counts as a signal with no direction.
- The paragraph on a turned antenna, or on one whose bands point different ways, allows for a crossing with a left-out port if a port in it is off its azimuth, but not off that of a signal of its band that has left-out ports.
