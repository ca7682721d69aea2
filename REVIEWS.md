# Reviews

## 2027-01-09, at 52787ee
Two bugs were found. The program wasn't changed.

**Tried,** all through the built program:
- 8,000 simulated towers of 2 to 6 sectors, checked against their true wiring: correct, swapped, in a ring, turned or dead, with even and uneven azimuths, and on full, partial and road-shaped drives. None panicked, and no faulty one passed.
- 1,000 towers with `--ports`. No repair was wrong, no left-out port's readings changed a finding, and naming every port changed nothing.
- Files that were empty, cut short, doubled, piped or given in the wrong order, or had a byte-order mark, CRLF, or missing or repeated columns. Ports named `-45` and `+45`. All were read or refused sensibly.
- 44 million readings (16 s), and bands of 24 and 48 ports (12 s and 79 s).

To repeat a case below, run `stet build`, and define this at the project's top. It plans signals 101, 102 and so on, on antennas A, B and so on, and drives all round the tower.

    try() {  # planned azimuths, real directions, beamwidth, stops
      echo "$1" | awk '{ print "band,signal,antenna,azimuth,latitude,longitude"
        for (i = 1; i <= NF; i++) printf "800,%d,%c,%d,52,5\n", 100 + i, 64 + i, $i }' > tmp/plan.csv
      real=$(echo "$2" | awk '{ for (i = 1; i <= NF; i++) printf "800:%d:%d ", 100 + i, $i }')
      awk -v signals="$real" -v width="$3" -v stops="$4" -f test/drive.awk > tmp/drive.csv
      tmp/main tmp/plan.csv tmp/drive.csv
    }

### Bug 1: where the sectors leave one side of the tower empty, directions can be far outside their ± figures
**Right answer:** each direction within its ± figure, or else "unclear" and exit code 3. SPEC.md asks that swapped cables be told from a turned antenna or a mistaken record. NOTES.md says that an estimate is good to its ± figure, or else it's unclear. README.md warned that estimates can be wrong, but gave no false fault for like antennas. These are like antennas, on full drives with ordinary noise.

**What it did:** it exited with 1 each time.

| Input | The tower | Measured | The report |
|-|-|-|-|
| `try "0 120" "0 120" 65 200` | is correct | 292° ±30°, 187° ±20° | A and B have turned by 68° and 67° |
| `try "0 120" "120 0" 65 1000` | has a plain swap | 186° ±20°, 292° ±20° | no exchange, and "Most likely the record is mistaken about north" |
| `try "0 180" "120 180" 33 1000` | has A turned by 120° | 354° ±20°, 304° ±20° | A is as planned, and the sound B has turned by 124° |
| `try "0 120 240" "0 120" 65 200` | has 103 off the air | 292° ±30°, 187° ±20° | 103 is missing, but A and B have turned too |
| `try "0 60" "0 60" 33 1000` | is correct | 235° ±20°, 185° ±20° | A and B have each turned by 125° |
| `try "30 70 110" "30 70 110" 33 1000` | is correct | 280° ±45°, unclear, 235° ±30° | A and C have turned by 110° and 125° |
| `try "45 155" "45 155" 33 1000` | is correct | 69° ±10°, 130° ±10° | A and B have turned by 24° and 25° |

Over 200 drives of 150 to 1,145 stops, the first tower was blamed on 6, and the fifth on 174. The fifth is still blamed at 20,000 stops. A correct tower at 0°, 120° and 240° passed on all 200.

### Bug 2: a ring of three cables gets an exchange that leaves two crossed
**Input:** `try "0 30 180" "30 180 0" 90 86`. Signal 101 is on antenna B, 102 on C and 103 on A. There are no ports, and nothing has turned.

**Right answer:** the ring's two exchanges, or a held swap. By rule 6 in NOTES.md, the listed exchanges put each of their signals on its planned antenna. All three directions were measured to within 3°, and they fit the ring better than the pair.

**What it did:**

    101     A             0°   27° ±30°  not confirmed
    102     B            30°  180° ±20°  crossed, on antenna C
    103     C           180°    0° ±20°  crossed, on antenna B

      1. Exchange the band 800 cables at antennas B and C.

After that climb, 103 is still on A, and 101 has been moved to C, 180° from its plan. The report also says that B has turned by 30°. It asks for more readings of 101, but doesn't hold the exchange. It's rare: 8 of 100 drives with A and B 25° apart, 1 each at 30° and 35°, and none at 40° or with 65° beams. A six-sector tower with two antennas 30° apart did it too.

### Known gaps, for the owner to decide
NOTES.md or README.md allows each of these, and each could hurt a crew. All were seen on noiseless drives, with antennas planned at 0°, 120° and 240° unless it says otherwise.

1. **Turned antennas can get an exchange.** A mount that has turned by 120° gets two on every band, and the report doesn't mention a turn. With A turned to 120° and B to 60°, the sound cables at A and B are to be exchanged, even when A's other band shows that it points to 120°.
2. **A real swap can be blamed on the record.** A and B have each turned by 30°, as band 1800 shows, and their band 800 cables are crossed. The report says flatly that both records are mistaken, and doesn't mention cables.
3. **Antennas within the tolerance of each other hide a ring.** With antennas at 0°, 20° and 180°, bug 2's wiring gets the same wrong exchange, at ±10° and with no request for more readings.
4. **With `--ports 0`, a cable fault gets another cause.** If 101/0 is crossed with 102/1, the report says that A has turned, and "No exchange of cables mends that" (question 3 in NOTES.md). If 101/0 is dead, it's "off the air, or the plan names the wrong signal", and its cable isn't mentioned, though 101/1 is all through the log.
5. **A plan without ports averages a log's ports, and doesn't say so.** One crossed pair among twelve ports reads as two antennas that have turned by 27°, and "No exchange of cables mends that".
6. **A signal's absence is taken at face value.** One that's off the air for the last 110° of the drive gets "Antenna A has turned about 35°". A dead one with a single stray reading isn't called missing, and the crew is sent to drive more.
