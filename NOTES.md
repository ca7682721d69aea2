# Notes

## Open questions
- **What is the required margin?** SPEC.md gives no number or unit. Here a swap has to bring the signals closer to their antennas' directions by 30° for each cable that it moves. `--margin` changes that.
- **When do readings cover a direction?** Here it takes 5 locations in each of three arcs: ahead of the direction, and on either flank, out to 60°. `--locations` changes the count.
- **Can a turned antenna always be told from a mistaken record?** No. An antenna that has turned and an azimuth that was written down wrongly give the same readings, and so do crossed cables and two signals that were written in each other's rows. The record is blamed only when something else points to it, and otherwise the report names both causes.
- **Should a swap be held when turned antennas would look the same?** Here it's recommended. A mount that has turned by a whole sector, to within the ± figures, reads as crossed cables. So do two turned antennas if one has landed on the other's azimuth, even when another band points to the turn, since swaps are judged band by band. Holding these would also hold every real swap of all a band's cables in a ring, and every real swap with a turned antenna.
- **Should one drive be enough to call an antenna turned?** Here it is, once the signal is off by more than the tolerance and its ± figure. That figure isn't a guarantee (README.md has the rates), and it's also why a borderline finding depends on where the slices and squares begin. They begin at north, which never changes for a real tower. Beginning at an azimuth or a reading would make north irrelevant, but then correcting the plan or adding a reading would regroup them all. Asking for the tolerance plus the ± figure would blame fewer correct antennas, and leave more small turns undecided.
- **Does a spot where nothing was heard cover its direction?** Here it doesn't. So if a signal is off the air and no other reaches its sector, the crew is sent back there, and it's never called missing. Counting such spots would end that, but a broken receiver would then look like a dead tower.
- **Should a wide estimate pass a signal?** Here one that's within the tolerance passes, even at ±45°. The alternative is to ask for more readings.

## Rules that must always hold
1. A proposed arrangement connects each signal to exactly one antenna on its band.
2. Bearings wrap correctly through north: 359° and 1° are 2° apart.
3. A swap is recommended only when readings cover the affected directions.
4. A swap is recommended only when it beats the planned arrangement by the required margin.
5. Nobody is told to move a cable whose signal points where the plan says, so one turned antenna is never taken for a swap.
6. Making the listed exchanges, in order, puts each of their signals on its planned antenna.
7. A tower is never passed as correct while one of its signals hasn't been measured.

## Other rules
- Readings in the same 20 m square are averaged into one location.
- Locations are compared in 10° slices. Slices and squares are laid out from north, so the same tower and drive, facing another way, can get slightly different estimates, and a borderline finding can change with them.
- Readings within 50 m of the tower, with a blank position or strength (whether or not they have names), or of signals that the plan doesn't list are left out, and the report counts them. Any other bad row stops the run. A strength has to be from -200 to 0 dBm.
- Names are compared exactly, apart from spaces around them. A band lists each signal and each antenna once.
- The tower is at the plan's first row, and the other rows have to be within 50 m of it. Azimuths are rounded to whole degrees.
- An estimate is good to ±10°, ±20°, ±30° or ±45°, or else it's unclear. A signal is off its azimuth only if it's farther from it than both that figure and the tolerance. It's as planned if it's within the tolerance, whatever that figure.
- If over a sixth of a band's locations lack the signal that's most often heard in the rest of their slice, the log has holes, and all the band's signals that were heard are unclear.
- A band with one signal can't be measured, so its tower never passes.
- Each independent group of crossed cables has to meet the margin and be covered by itself.
- A swap may leave one of its antennas off its azimuth, which is then reported as turned. If it leaves two, or fits no better than the plan, it isn't reported as a swap.
- A swap is held back if the plan gives one of its antennas azimuths that differ by more than the tolerance, or if a second signal points along one of its antennas and fits no other.
- A swap is held back if one angle explains all its band's signals, and the swap would leave them to one side of their antennas by more than their ± figures, on average. The whole mount may have turned instead.
- A swap is held back if another arrangement fits as well, as when two crossed signals are on antennas that point the same way.
- The record is blamed when it gives one antenna two azimuths, when one antenna's bands point different ways, or when every antenna is off by the same angle.
- A signal that's never heard, though its sector was covered, is a fault: it's off the air, or the plan misnames it, or it points in a direction that wasn't covered, if there is one. Readings that were left out don't count as hearing it.
