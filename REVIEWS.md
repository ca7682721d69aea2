# Reviews
Bugs 1 to 5 and gaps 3 and 4 have since been mended. README.md has the limits that remain.

## 2027-01-09, at 52787ee
Two bugs were found. The program wasn't changed.

**Tried,** all through the built program:
- 8,000 simulated towers of 2 to 6 sectors, checked against their true wiring: correct, swapped, in a ring, turned or dead, with even and uneven azimuths, and on full, partial and road-shaped drives. None panicked, and no faulty one passed.
- 1,000 towers with `--ports`. No repair was wrong, no left-out port's readings changed a finding, and naming every port changed nothing.
- Files that were empty, cut short, doubled, piped or given in the wrong order, or had a byte-order mark, CRLF, or missing or repeated columns. Ports named `-45` and `+45`. All were read or refused sensibly.
- 44 million readings (16 s), and bands of 24 and 48 ports (12 s and 79 s).

To repeat a case below, run `stet build`, and define this at the project's top. It plans signals 101, 102 and so on, on antennas A, B and so on, and drives all round the tower.

    try() {  # planned azimuths, real directions, beamwidth, stops
      echo "$1" | awk '{ print "band,signal,antenna,azimuth,latitude,longitude"
        for (i = 1; i <= NF; i++) printf "800,%d,%c,%d,52,5\n", 100 + i, 64 + i, $i }' > tmp/plan.csv
      real=$(echo "$2" | awk '{ for (i = 1; i <= NF; i++) printf "800:%d:%d ", 100 + i, $i }')
      awk -v signals="$real" -v width="$3" -v stops="$4" -f test/drive.awk > tmp/drive.csv
      tmp/main tmp/plan.csv tmp/drive.csv
    }

### Bug 1: where the sectors leave one side of the tower empty, directions can be far outside their ± figures
**Right answer:** each direction within its ± figure, or else "unclear" and exit code 3. SPEC.md asks that swapped cables be told from a turned antenna or a mistaken record. NOTES.md says that an estimate is good to its ± figure, or else it's unclear. README.md warned that estimates can be wrong, but gave no false fault for like antennas. These are like antennas, on full drives with ordinary noise.

**What it did:** it exited with 1 each time.

| Input | The tower | Measured | The report |
|-|-|-|-|
| `try "0 120" "0 120" 65 200` | is correct | 292° ±30°, 187° ±20° | A and B have turned by 68° and 67° |
| `try "0 120" "120 0" 65 1000` | has a plain swap | 186° ±20°, 292° ±20° | no exchange, and "Most likely the record is mistaken about north" |
| `try "0 180" "120 180" 33 1000` | has A turned by 120° | 354° ±20°, 304° ±20° | A is as planned, and the sound B has turned by 124° |
| `try "0 120 240" "0 120" 65 200` | has 103 off the air | 292° ±30°, 187° ±20° | 103 is missing, but A and B have turned too |
| `try "0 60" "0 60" 33 1000` | is correct | 235° ±20°, 185° ±20° | A and B have each turned by 125° |
| `try "30 70 110" "30 70 110" 33 1000` | is correct | 280° ±45°, unclear, 235° ±30° | A and C have turned by 110° and 125° |
| `try "45 155" "45 155" 33 1000` | is correct | 69° ±10°, 130° ±10° | A and B have turned by 24° and 25° |

Over 200 drives of 150 to 1,145 stops, the first tower was blamed on 6, and the fifth on 174. The fifth is still blamed at 20,000 stops. A correct tower at 0°, 120° and 240° passed on all 200.

### Bug 2: a ring of three cables gets an exchange that leaves two crossed
**Input:** `try "0 30 180" "30 180 0" 90 86`. Signal 101 is on antenna B, 102 on C and 103 on A. There are no ports, and nothing has turned.

**Right answer:** the ring's two exchanges, or a held swap. By rule 6 in NOTES.md, the listed exchanges put each of their signals on its planned antenna. All three directions were measured to within 3°, and they fit the ring better than the pair.

**What it did:**

    101     A             0°   27° ±30°  not confirmed
    102     B            30°  180° ±20°  crossed, on antenna C
    103     C           180°    0° ±20°  crossed, on antenna B

      1. Exchange the band 800 cables at antennas B and C.

After that climb, 103 is still on A, and 101 has been moved to C, 180° from its plan. The report also says that B has turned by 30°. It asks for more readings of 101, but doesn't hold the exchange. It's rare: 8 of 100 drives with A and B 25° apart, 1 each at 30° and 35°, and none at 40° or with 65° beams. A six-sector tower with two antennas 30° apart did it too.

### Known gaps, for the owner to decide
NOTES.md or README.md allows each of these, and each could hurt a crew. All were seen on noiseless drives, with antennas planned at 0°, 120° and 240° unless it says otherwise.

1. **Turned antennas can get an exchange.** A mount that has turned by 120° gets two on every band, and the report doesn't mention a turn. With A turned to 120° and B to 60°, the sound cables at A and B are to be exchanged, even when A's other band shows that it points to 120°.
2. **A real swap can be blamed on the record.** A and B have each turned by 30°, as band 1800 shows, and their band 800 cables are crossed. The report says flatly that both records are mistaken, and doesn't mention cables.
3. **Antennas within the tolerance of each other hide a ring.** With antennas at 0°, 20° and 180°, bug 2's wiring gets the same wrong exchange, at ±10° and with no request for more readings.
4. **With `--ports 0`, a cable fault gets another cause.** If 101/0 is crossed with 102/1, the report says that A has turned, and "No exchange of cables mends that" (question 3 in NOTES.md). If 101/0 is dead, it's "off the air, or the plan names the wrong signal", and its cable isn't mentioned, though 101/1 is all through the log.
5. **A plan without ports averages a log's ports, and doesn't say so.** One crossed pair among twelve ports reads as two antennas that have turned by 27°, and "No exchange of cables mends that".
6. **A signal's absence is taken at face value.** One that's off the air for the last 110° of the drive gets "Antenna A has turned about 35°". A dead one with a single stray reading isn't called missing, and the crew is sent to drive more.

## 2027-01-09, a second review, at 0d862e5
Three more bugs were found. They're numbered on from the first review's two, which haven't been mended. The program wasn't changed.

**Tried,** all through the built program, on about 25,000 simulated drives. None panicked.
- Every turn of a whole mount, in steps of 5°, on 13 layouts (bug 3). One signal or port weakened by 10 to 40 dB (bug 4). The plan's rows in other orders (bug 5).
- Antennas unlike the program's model, with side lobes, back lobes or different tilts. Scanners that log only the strongest signals, write -140 or -200 for unheard ones, or take signals in turn over 5 to 300 m. Radial roads, one straight road, and drives very near and far. Each gave a right or an unsettled answer.
- Rules 9 and 11, against builds from before ports and before `--ports`. All 1,000 reports were the same.
- Shuffled readings, the limits of each option, and `nan` and `inf` as strengths. Nothing was wrong.
- A band of 96 ports passed, but took nearly 6 minutes on a busy machine. That follows the README's times.

To repeat a case, define the first review's `try`, and these. `weaken` uses the last `try`'s drive, and `backward` uses the last `weaken`'s.

    weaken() {  # a pattern for the signals, dB
      awk -F, -v OFS=, -v s="$1" -v db="$2" 'NR > 1 && $4 ~ s { $5 -= db } NR == 1 || $5 > -120' tmp/drive.csv > tmp/weak.csv
      tmp/main tmp/plan.csv tmp/weak.csv
    }
    backward() {  # the same plan, with its rows reversed
      { head -1 tmp/plan.csv; tail -n +2 tmp/plan.csv | tac; } > tmp/back.csv
      tmp/main tmp/back.csv tmp/weak.csv
    }

### Bug 3: on an uneven tower, one mistake about north gets sound cables exchanged
**Input:** every cable is right, and every antenna is off by one angle, as when the plan has back bearings or the mount has turned.

**Right answer:** "Every antenna points about 180° … of its azimuth" (125° in the last row), or at least a held swap. SPEC.md asks that swapped cables be told from a mistaken record. NOTES.md blames the record "when every antenna is off by the same angle", and README.md says that a swap is held when a turned mount fits better. Here one angle fits all three signals to within 2°.

**What it did:** it recommended exchanges, blamed antennas for what they left unexplained, and didn't mention north or the mount.

| Input | Measured, each ±10° | The report |
|-|-|-|
| `try "0 90 180" "180 270 0" 65 300` | 179°, 271°, 359° | exchange A and C, and B has turned by 179° |
| `try "0 100 200" "180 280 20" 65 300` | 178°, 280°, 20° | exchange A and C, and B and C have turned by 180° and 22° |
| `try "0 100 240" "125 225 5" 65 300` | 126°, 225°, 4° | two exchanges round all three, and B has turned by 26° |

The first tower got an exchange on all of 200 drives, with or without ports, and the second on 165. This isn't the first review's gap 1, where crossed cables fit just as well: here they leave an antenna outside its ± figure. The line in NOTES.md that holds a swap only if it leaves the signals "to one side" allows these, so it clashes with the two sentences above.

### Bug 4: one weak signal gets the two sound antennas blamed, and hides a swap
**Input:** like antennas at 0°, 120° and 240°, and a full drive. One signal is 30 to 35 dB down, as from a loose connector, but is still heard: 209 times in the first row.

**Right answer:** each direction within its ± figure, or else "unclear", as NOTES.md says. The two strong signals point exactly along their antennas.

**What it did:** it exited with 1, and said of both strong signals that "No exchange of cables mends that".

| Input | The tower | Measured | The report |
|-|-|-|-|
| `try "0 120 240" "0 120 240" 65 1000; weaken 101 30` | is wired and aimed correctly | unclear, 52° ±20°, 307° ±30° | B and C have turned by 68° and 67° |
| `try "0 120 240" "120 0 240" 65 1000; weaken 102 35` | has A and B crossed | 54° ±20°, unclear, 307° ±20° | no swap, and A and C have turned by 54° and 67° |

Of 200 drives round the correct tower, an antenna was blamed on none at 25 dB down, 31 at 30 dB, 132 at 35 dB and 69 at 40 dB. It was also blamed on 12 of 100 when the third antenna was omnidirectional. This looks like bug 1, but every sector is on the air, so README.md's warning doesn't cover it. Try it again once bug 1 is mended.

### Bug 5: the order of the plan's rows changes the verdict and the exchanges
**Right answer:** the same findings, since the plan and the drive are the same. README.md says that "the order of the plan's rows doesn't decide an exchange".

**What it did:**

| Input | In plan order | Then `backward` |
|-|-|-|
| `try "0 120 240" "0 120 240" 65 1000; weaken 102 32` | passes, with exit code 0 | A and C have each turned by 67°, with exit code 1 |
| `try "0 120 240" "120 0 240" 65 1000; weaken 101 30` | exchange A and B | no swap, and B and C point elsewhere |
| `try "0 120 240" "120 0 240" 55 400; weaken 10 16` | exchange A and B | "Don't exchange yet" |

The first two also show bug 4, but the third doesn't: its three signals are all equally faint. On 27 of 100 faint drives like it, some orders of the three rows got the exchange and others didn't.

### More gaps, for the owner to decide
These go on from the first review's six. Each tower has three antennas, 120° apart.

7. **A wrong position in the plan is blamed on the antennas.** A correct tower was called turned on 7 of 100 drives when it was recorded 400 m out, and on 46 at 800 m. The advice is a compass check, and the position isn't mentioned.
8. **Bands that share a cable get its exchange twice.** If A and B are crossed on both bands, the report lists an exchange for each band. Where one feeder carries both, the second undoes the first. The plan can't say that they share one, and README.md doesn't warn of it.
9. **Readings that aren't the tower's are believed.** A correct tower was called faulty on 14 of 40 drives when the scanner wrote 0 dBm for "not heard", and on 4 of 40 when the log also went round a tower 5 km away that uses the same signal names.
