// Swaps that another cause explains as well, from the two files to the whole report.
import ./band_check { Rules }
import ./files { drive, header, reported }

// Each row is a planned azimuth, and where its signal really points.
fn report_on(rows: [(Int, Int)], more_readings: Str = "") -> Text {
  var plan_file = copy header, sources = List<(Text, Int)>()
  for at, (azimuth, direction) in rows {
    plan_file.add("800,{101 + at},,{Char(u8(65 + at))},{azimuth},52,5\n")
    sources.push(("800,{101 + at},", direction))
  }

  reported(plan_file, drive(sources) + more_readings)
}

test "one mistake about north doesn't get two of three sound cables exchanged" {
  expect report_on([(0, 170), (90, 260), (180, 350)]) == """
    The tower doesn't match its plan.

    Band 800, from 72 locations
    signal  antenna  planned   measured  finding
    101     A             0°  170° ±10°  may be crossed
    102     B            90°  260° ±10°  points elsewhere
    103     C           180°  350° ±10°  may be crossed

    Don't exchange yet: the cables at antennas A and C may be crossed, but the
    signals are all off by about one angle, so the whole mount may have turned, or
    the record may be mistaken about north. Check the directions with a compass,
    correct the plan, and run this again.

    Antenna B has turned about 170° clockwise, or its azimuth was recorded wrongly:
    signal 102 on band 800 points to 260° (plan: 90°). No exchange of cables mends
    that. Check it with a compass.

    Used 216 readings.
    """
}

test "one mistake about north doesn't get a ring of sound cables exchanged" {
  expect report_on([(0, 125), (100, 225), (240, 5)]) == """
    The tower doesn't match its plan.

    Band 800, from 72 locations
    signal  antenna  planned   measured  finding
    101     A             0°  125° ±10°  may be crossed
    102     B           100°  225° ±10°  may be crossed
    103     C           240°    5° ±10°  may be crossed

    Don't exchange yet: the cables at antennas A, B and C may be crossed, but the
    signals are all off by about one angle, so the whole mount may have turned, or
    the record may be mistaken about north. Check the directions with a compass,
    correct the plan, and run this again.

    Used 216 readings.
    """
}

test "a ring that leaves no signal off its azimuth is exchanged, though one angle explains it too" {
  neighbor = "52.004,5,800,417,,-99\n".repeat(1200)
  expect report_on([(0, 100), (100, 240), (240, 0)], neighbor) == """
    The tower doesn't match its plan.

    Band 800, from 72 locations
    signal  antenna  planned   measured  finding
    101     A             0°  100° ±10°  crossed, on antenna B
    102     B           100°  240° ±10°  crossed, on antenna C
    103     C           240°    0° ±10°  crossed, on antenna A

    The cables at antennas A, B and C are crossed. That fits 120° per cable better
    than the plan, and the margin is 30°. Signals that were written in the wrong
    rows of the plan would look the same, so check those first. Then:
      1. Exchange the band 800 cables at antennas A and B.
      2. Exchange the band 800 cables at antennas B and C.

    Used 216 readings. Left out 1,200 of signals that aren't in the plan.
    """
}

test "a ring through two antennas that are close together isn't taken for a pair" {
  expect report_on([(0, 20), (20, 120), (120, 0), (240, 240)]) == """
    The tower doesn't match its plan.

    Band 800, from 72 locations
    signal  antenna  planned   measured  finding
    101     A             0°   20° ±10°  as planned
    102     B            20°  120° ±10°  may be crossed
    103     C           120°    0° ±10°  may be crossed
    104     D           240°  240° ±10°  as planned

    Don't exchange yet: the cables at antennas B and C may be crossed, but another
    arrangement fits as well, so the readings can't show which cable is on which
    antenna. Trace the cables by hand.

    Used 288 readings.
    """
}

test "a pair is exchanged beside an antenna that's too far round to be in a ring with it" {
  plan_file =
    header + "800,104,,D,240,52,5\n800,103,,C,120,52,5\n800,102,,B,30,52,5\n800,101,,A,0,52,5\n"
  sources: List<(Text, Int)> = [
    ("800,104,", 240),
    ("800,103,", 30),
    ("800,102,", 120),
    ("800,101,", 0),
  ]
  expect reported(plan_file, drive(sources)) == """
    The tower doesn't match its plan.

    Band 800, from 72 locations
    signal  antenna  planned   measured  finding
    104     D           240°  240° ±10°  as planned
    103     C           120°   30° ±10°  crossed, on antenna B
    102     B            30°  120° ±10°  crossed, on antenna C
    101     A             0°    0° ±10°  as planned

    The cables at antennas C and B are crossed. That fits 90° per cable better than
    the plan, and the margin is 30°. Signals that were written in the wrong rows of
    the plan would look the same, so check those first. Then:
      1. Exchange the band 800 cables at antennas C and B.

    Used 288 readings.
    """
}

const uneven = header + "800,101,,A,0,52,5\n800,102,,B,90,52,5\n800,103,,C,180,52,5\n"

test "a swap that's short of the margin gives that reason, and not the turned mount" {
  readings = drive([("800,101,", 170), ("800,102,", 260), ("800,103,", 350)])
  expect reported(uneven, readings, rules: Rules { margin: 161 }) == """
    The tower doesn't match its plan.

    Band 800, from 72 locations
    signal  antenna  planned   measured  finding
    101     A             0°  170° ±10°  may be crossed
    102     B            90°  260° ±10°  points elsewhere
    103     C           180°  350° ±10°  may be crossed

    Don't exchange yet: the cables at antennas A and C may be crossed, but that only
    fits 160° per cable better than the plan, and the margin is 161°. They may have
    turned instead, so check their directions with a compass.

    Antenna B has turned about 170° clockwise, or its azimuth was recorded wrongly:
    signal 102 on band 800 points to 260° (plan: 90°). No exchange of cables mends
    that. Check it with a compass.

    Used 216 readings.
    """
}

test "a left-out port is given as the reason before a turn that only explains more" {
  readings = drive([("800,101,0", 170), ("800,102,0", 260), ("800,103,0", 350)])
  expect reported(uneven.replace(",,", ",0 1,"), readings, ["0"]) == """
    The tower doesn't match its plan.

    Band 800, from 72 locations
    signal  antenna  planned   measured  finding
    101/0   A             0°  170° ±10°  may be crossed
    102/0   B            90°  260° ±10°  points elsewhere
    103/0   C           180°  350° ±10°  may be crossed

    Left out by --ports: 101/1, 102/1 and 103/1.

    Don't exchange yet: the cables at radio ports 101/0 and 103/0 may be crossed,
    but --ports leaves out 101/1 and 103/1, which could be crossed too. Measure all
    the ports of those signals, or trace the cables by hand.

    Antenna B has turned about 170° clockwise, or its azimuth was recorded wrongly:
    signal 102/0 on band 800 points to 260° (plan: 90°). No exchange of cables mends
    that. Check it with a compass.

    Used 216 readings.
    """
}

test "signals that all lean one way are given as the reason before a left-out port" {
  plan_file = header + "800,101,0 1,A,0,52,5\n800,102,0 1,B,120,52,5\n800,103,0 1,C,240,52,5\n"
  readings = drive([("800,101,0", 105), ("800,102,0", 225), ("800,103,0", 345)])
  expect reported(plan_file, readings, ["0"]) == """
    The tower doesn't match its plan.

    Band 800, from 72 locations
    signal  antenna  planned   measured  finding
    101/0   A             0°  105° ±10°  may be crossed
    102/0   B           120°  225° ±10°  may be crossed
    103/0   C           240°  345° ±10°  may be crossed

    Left out by --ports: 101/1, 102/1 and 103/1.

    Don't exchange yet: the cables at radio ports 101/0, 102/0 and 103/0 may be
    crossed, but the signals are all off by about one angle, so the whole mount may
    have turned, or the record may be mistaken about north. Check the directions
    with a compass, correct the plan, and run this again.

    Used 216 readings.
    """
}
