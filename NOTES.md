# Notes

## Open questions
- **What is the required margin?** SPEC.md gives no number or unit. Here a swap has to bring the signals closer to their antennas' directions by 30° for each cable that it moves. `--margin` changes that.
- **When do readings cover a direction?** Here it takes 5 locations in each of three arcs: ahead of the direction, and on either flank, out to 60°. `--locations` changes the count.
- **Can a turned antenna always be told from a mistaken record?** No. An antenna that has turned and an azimuth that was written down wrongly give the same readings, and so do crossed cables and two signals that were written in each other's rows. The record is blamed only when something else points to it, and otherwise the report names both causes.

## Rules that must always hold
1. A proposed arrangement connects each signal to exactly one antenna on its band.
2. Bearings wrap correctly through north: 359° and 1° are 2° apart.
3. A swap is recommended only when readings cover the affected directions.
4. A swap is recommended only when it beats the planned arrangement by the required margin.
5. Nobody is told to move a cable whose signal points where the plan says, so one turned antenna is never taken for a swap.
6. Making the listed exchanges, in order, puts each of their signals on its planned antenna.
7. A tower is never passed as correct while one of its signals hasn't been measured.
