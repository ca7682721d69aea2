The tower doesn't match its plan.

Band 800, from 80 locations
signal  antenna  planned   measured  finding
101/0   A             0°    0° ±10°  as planned
101/1   A             0°  121° ±10°  crossed, on antenna B
102/0   B           120°    2° ±10°  crossed, on antenna A
102/1   B           120°  120° ±10°  as planned
103/0   C           240°  238° ±10°  as planned
103/1   C           240°  237° ±10°  as planned

The cables at radio ports 101/1 and 102/0 are crossed. That fits 118° per cable
better than the plan, and the margin is 30°.
  1. Exchange the band 800 cables at radio ports 101/1 and 102/0.

Used 440 readings.
