The tower doesn't match its plan.

Band 800, from 100 locations
signal  antenna  planned   measured  finding
101     A           350°  110° ±10°  crossed, on antenna B
102     B           110°  349° ±10°  crossed, on antenna A
103     C           230°  266° ±10°  points elsewhere

The cables at antennas A and B are crossed. That fits 120° per cable better than
the plan, and the margin is 30°. Signals that were written in the wrong rows of
the plan would look the same, so check those first. Then:
  1. Exchange the band 800 cables at antennas A and B.

Band 1800, from 100 locations
signal  antenna  planned   measured  finding
201     A           350°  351° ±10°  as planned
202     B           110°  111° ±10°  as planned
203     C           230°  266° ±10°  points elsewhere

Antenna C has turned about 36° clockwise, or its azimuth was recorded wrongly:
signal 103 on band 800 points to 266° (plan: 230°) and signal 203 on band 1800
points to 266° (plan: 230°). No exchange of cables mends that. Check it with a
compass.

Used 560 readings.
