// Mistaken records and missing readings, from the two files to the whole report.
import ./files { drive, header, reported }

const even = header + "800,101,,A,0,52,5\n800,102,,B,120,52,5\n800,103,,C,240,52,5\n"

test "every antenna is off by one angle" {
  expect reported(even, drive([("800,101,", 320), ("800,102,", 80), ("800,103,", 200)])) == """
    The tower doesn't match its plan.

    Band 800, from 72 locations
    signal  antenna  planned   measured  finding
    101     A             0°  320° ±10°  points elsewhere
    102     B           120°   80° ±10°  points elsewhere
    103     C           240°  200° ±10°  points elsewhere

    Every antenna points about 40° counterclockwise of its azimuth. Most likely the
    record is mistaken about north, or else the whole mount has turned. Check one
    antenna with a compass.

    Used 216 readings.
    """
}

test "one band has two azimuths in each other's rows" {
  plan_file = header
    + "800,101,,A,120,52,5\n800,102,,B,0,52,5\n800,103,,C,240,52,5\n"
    + "1800,201,,A,0,52,5\n1800,202,,B,120,52,5\n1800,203,,C,240,52,5\n"
  sources = List.filled_by(3, at => ("800,{101 + at},", 120 * at))
    + List.filled_by(3, at => ("1800,{201 + at},", 120 * at))
  expect reported(plan_file, drive(sources)) == """
    The tower doesn't match its plan.

    Band 800, from 72 locations
    signal  antenna  planned   measured  finding
    101     A           120°    0° ±10°  may be crossed
    102     B             0°  120° ±10°  may be crossed
    103     C           240°  240° ±10°  as planned

    Don't exchange yet: the cables at antennas A and B may be crossed, but the plan
    has to be corrected first.

    Band 1800, from 72 locations
    signal  antenna  planned   measured  finding
    201     A             0°    0° ±10°  as planned
    202     B           120°  120° ±10°  as planned
    203     C           240°  240° ±10°  as planned

    The record of antenna A is mistaken: the plan gives it different azimuths on
    different bands. The readings show that signal 201 on band 1800 points to 0°
    (plan: 0°). Correct the plan, and run this again.

    The record of antenna B is mistaken: the plan gives it different azimuths on
    different bands. The readings show that signal 202 on band 1800 points to 120°
    (plan: 120°). Correct the plan, and run this again.

    Used 432 readings.
    """
}

test "the plan misnames a signal" {
  plan_file =
    header + "800,101,,A,0,52,5\n800,102,,B,90,52,5\n800,103,,C,180,52,5\n800,104,,D,270,52,5\n"
  readings = drive([("800,101,", 0), ("800,103,", 180), ("800,104,", 270), ("800,120,", 90)])
  expect reported(plan_file, readings) == """
    The tower doesn't match its plan.

    Band 800, from 72 locations
    signal  antenna  planned   measured  finding
    101     A             0°    0° ±10°  as planned
    102     B            90°  not heard  missing
    103     C           180°  180° ±10°  as planned
    104     D           270°  270° ±10°  as planned

    Not heard, though the drive went through the planned sector: signal 102. Either
    it's off the air, or the plan names the wrong signal. Heard on this band, but
    not in the plan: 120.

    Used 216 readings. Left out 72 of signals that aren't in the plan.
    """
}

test "a swap, from a drive that misses the north" {
  readings = drive([("800,101,", 120), ("800,102,", 0), ("800,103,", 240)], first: 25, last: 335)
  expect reported(even, readings) == """
    The readings don't settle whether the tower matches its plan.

    Band 800, from 64 locations
    signal  antenna  planned   measured  finding
    101     A             0°  120° ±10°  may be crossed
    102     B           120°    unclear  may be crossed
    103     C           240°  240° ±10°  as planned

    Don't exchange yet: the cables at antennas A and B may be crossed, but it takes
    more readings to be sure.

    More readings are needed before anyone climbs: from 340° clockwise to 20°, as
    seen from the tower.

    Used 192 readings.
    """
}
