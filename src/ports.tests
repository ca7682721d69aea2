// Towers with ports, from the two files to the whole report.
import ./files { drive, header, reported }
import ./prose { unwrapped }

const two_each = header + "800,101,0 1,A,0,52,5\n800,102,0 1,B,120,52,5\n800,103,0 1,C,240,52,5\n"
const four_each = two_each.replace("0 1", "0 1 2 3")

// The ports of `two_each` in order, with none for one that's dead.
fn two_each_toward(directions: [Int?]) -> List<(Text, Int)> {
  var sources = List<(Text, Int)>()
  for at, direction in directions {
    if direction is some(toward) { sources.push(("800,{101 + at / 2},{at % 2}", toward)) }
  }

  sources
}

test "one crossed port, beside a band without ports" {
  plan_file = two_each + "1800,201,,A,0,52,5\n1800,202,,B,120,52,5\n1800,203,,C,240,52,5\n"
  sources = two_each_toward([0, 120, 0, 120, 240, 240])
    + [("1800,201,7", 0), ("1800,202,", 120), ("1800,203,", 240)]
  unused = "52.004,5,800,101,,-70\n52.004,5,800,102,,-90\n52.004,5,800,101,2,-70\n"
    + "52.004,5,800,417,,-99\n52.0001,5,800,101,,-50\n"
  expect reported(plan_file, drive(sources) + unused) == """
    The tower doesn't match its plan.

    Band 800, from 72 locations
    signal  antenna  planned   measured  finding
    101/0   A             0°    0° ±10°  as planned
    101/1   A             0°  120° ±10°  crossed, on antenna B
    102/0   B           120°    0° ±10°  crossed, on antenna A
    102/1   B           120°  120° ±10°  as planned
    103/0   C           240°  240° ±10°  as planned
    103/1   C           240°  240° ±10°  as planned

    The cables at radio ports 101/1 and 102/0 are crossed. That fits 120° per cable
    better than the plan, and the margin is 30°.
      1. Exchange the band 800 cables at radio ports 101/1 and 102/0.

    Band 1800, from 72 locations
    signal  antenna  planned   measured  finding
    201     A             0°    0° ±10°  as planned
    202     B           120°  120° ±10°  as planned
    203     C           240°  240° ±10°  as planned

    Used 648 readings. Left out 1 of signals that aren't in the plan, 1 within 50 m
    of the tower and 3 with no port that the plan lists.
    """
}

test "a correct tower with four, two and one ports" {
  plan_file = header + "800,101,1 2 3 4,A,350,52,5\n800,102,R L,B,110,52,5\n800,103,0,C,230,52,5\n"
  sources: List<(Text, Int)> = [
    ("800,101,1", 350),
    ("800,101,2", 350),
    ("800,101,3", 350),
    ("800,101,4", 350),
    ("800,102,R", 110),
    ("800,102,L", 110),
    ("800,103,0", 230),
  ]
  expect reported(plan_file, drive(sources)) == """
    Every signal points as planned.

    Band 800, from 72 locations
    signal  antenna  planned   measured  finding
    101/1   A           350°  350° ±10°  as planned
    101/2   A           350°  350° ±10°  as planned
    101/3   A           350°  350° ±10°  as planned
    101/4   A           350°  350° ±10°  as planned
    102/R   B           110°  110° ±10°  as planned
    102/L   B           110°  110° ±10°  as planned
    103/0   C           230°  230° ±10°  as planned

    Used 504 readings.
    """
}

test "two signals that are crossed whole" {
  expect reported(two_each, drive(two_each_toward([120, 120, 0, 0, 240, 240]))) == """
    The tower doesn't match its plan.

    Band 800, from 72 locations
    signal  antenna  planned   measured  finding
    101/0   A             0°  120° ±10°  crossed, on antenna B
    101/1   A             0°  120° ±10°  crossed, on antenna B
    102/0   B           120°    0° ±10°  crossed, on antenna A
    102/1   B           120°    0° ±10°  crossed, on antenna A
    103/0   C           240°  240° ±10°  as planned
    103/1   C           240°  240° ±10°  as planned

    The cables at radio ports 101/0, 101/1, 102/0 and 102/1 are crossed. That fits
    120° per cable better than the plan, and the margin is 30°. Signals that were
    written in the wrong rows of the plan would look the same, so check those first.
    Then:
      1. Exchange the band 800 cables at radio ports 101/0 and 102/0.
      2. Exchange the band 800 cables at radio ports 101/1 and 102/1.

    Used 432 readings.
    """
}

test "two pairs that share a signal" {
  expect reported(two_each, drive(two_each_toward([240, 120, 0, 120, 240, 0]))) == """
    The tower doesn't match its plan.

    Band 800, from 72 locations
    signal  antenna  planned   measured  finding
    101/0   A             0°  240° ±10°  crossed, on antenna C
    101/1   A             0°  120° ±10°  crossed, on antenna B
    102/0   B           120°    0° ±10°  crossed, on antenna A
    102/1   B           120°  120° ±10°  as planned
    103/0   C           240°  240° ±10°  as planned
    103/1   C           240°    0° ±10°  crossed, on antenna A

    The cables at radio ports 101/0, 101/1, 102/0 and 103/1 are crossed. That fits
    120° per cable better than the plan, and the margin is 30°.
      1. Exchange the band 800 cables at radio ports 101/0 and 103/1.
      2. Exchange the band 800 cables at radio ports 101/1 and 102/0.

    Used 432 readings.
    """
}

test "three ports in a ring" {
  expect reported(two_each, drive(two_each_toward([120, 0, 120, 240, 0, 240]))) == """
    The tower doesn't match its plan.

    Band 800, from 72 locations
    signal  antenna  planned   measured  finding
    101/0   A             0°  120° ±10°  crossed, on antenna B
    101/1   A             0°    0° ±10°  as planned
    102/0   B           120°  120° ±10°  as planned
    102/1   B           120°  240° ±10°  crossed, on antenna C
    103/0   C           240°    0° ±10°  crossed, on antenna A
    103/1   C           240°  240° ±10°  as planned

    The cables at radio ports 101/0, 102/1 and 103/0 are crossed. That fits 120° per
    cable better than the plan, and the margin is 30°.
      1. Exchange the band 800 cables at radio ports 101/0 and 103/0.
      2. Exchange the band 800 cables at radio ports 102/1 and 103/0.

    Used 432 readings.
    """
}

test "a group with a dead port" {
  expect reported(two_each, drive(two_each_toward([120, 120, 0, none, 240, 240]))) == """
    The tower doesn't match its plan.

    Band 800, from 72 locations
    signal  antenna  planned   measured  finding
    101/0   A             0°  120° ±10°  may be crossed
    101/1   A             0°  120° ±10°  may be crossed
    102/0   B           120°    0° ±10°  may be crossed
    102/1   B           120°  not heard  missing
    103/0   C           240°  240° ±10°  as planned
    103/1   C           240°  240° ±10°  as planned

    Don't exchange yet: the cables at radio ports 101/0, 101/1, 102/0 and 102/1 may
    be crossed, but signal 102/1 has to be found first.

    Port 102/1 wasn't heard, though its signal was. Check its cable.

    Used 360 readings.
    """
}

test "a split signal, beside a turned antenna" {
  expect reported(two_each, drive(two_each_toward([0, 60, 120, 120, 280, 280]))) == """
    The tower doesn't match its plan.

    Band 800, from 72 locations
    signal  antenna  planned   measured  finding
    101/0   A             0°    0° ±10°  as planned
    101/1   A             0°   60° ±10°  points elsewhere
    102/0   B           120°  120° ±10°  as planned
    102/1   B           120°  120° ±10°  as planned
    103/0   C           240°  280° ±10°  points elsewhere
    103/1   C           240°  280° ±10°  points elsewhere

    The ports of signal 101 point different ways, so they aren't on one antenna.
    Trace their cables by hand.

    Antenna C has turned about 40° clockwise, or its azimuth was recorded wrongly:
    signal 103/0 on band 800 points to 280° (plan: 240°) and signal 103/1 on band
    800 points to 280° (plan: 240°). No exchange of cables mends that. Check it with
    a compass.

    Used 432 readings.
    """
}

test "a turned antenna, from a scanner that logs two of four ports" {
  expect reported(four_each, drive(two_each_toward([0, 0, 120, 120, 280, 280])), ["0", "1"]) == """
    The tower doesn't match its plan.

    Band 800, from 72 locations
    signal  antenna  planned   measured  finding
    101/0   A             0°    0° ±10°  as planned
    101/1   A             0°    0° ±10°  as planned
    102/0   B           120°  120° ±10°  as planned
    102/1   B           120°  120° ±10°  as planned
    103/0   C           240°  280° ±10°  points elsewhere
    103/1   C           240°  280° ±10°  points elsewhere

    Left out by --ports: 101/2, 101/3, 102/2, 102/3, 103/2 and 103/3.

    Antenna C has turned about 40° clockwise, or its azimuth was recorded wrongly:
    signal 103/0 on band 800 points to 280° (plan: 240°) and signal 103/1 on band
    800 points to 280° (plan: 240°). No exchange of cables mends that. Check it with
    a compass.

    Used 432 readings.
    """
}

test "a crossed port, beside a band with left-out ports" {
  plan_file = two_each
    + "1800,201,0 1 2 3,A,0,52,5\n1800,202,0 1 2 3,B,120,52,5\n1800,203,0 1 2 3,C,240,52,5\n"
  sources = two_each_toward([0, 120, 0, 120, 240, 240])
    + List.filled_by(6, at => ("1800,{201 + at / 2},{at % 2}", 120 * (at / 2)))
  expect reported(plan_file, drive(sources), ["1", "0", "1"]) == """
    The tower doesn't match its plan.

    Band 800, from 72 locations
    signal  antenna  planned   measured  finding
    101/0   A             0°    0° ±10°  as planned
    101/1   A             0°  120° ±10°  crossed, on antenna B
    102/0   B           120°    0° ±10°  crossed, on antenna A
    102/1   B           120°  120° ±10°  as planned
    103/0   C           240°  240° ±10°  as planned
    103/1   C           240°  240° ±10°  as planned

    The cables at radio ports 101/1 and 102/0 are crossed. That fits 120° per cable
    better than the plan, and the margin is 30°.
      1. Exchange the band 800 cables at radio ports 101/1 and 102/0.

    Band 1800, from 72 locations
    signal  antenna  planned   measured  finding
    201/0   A             0°    0° ±10°  as planned
    201/1   A             0°    0° ±10°  as planned
    202/0   B           120°  120° ±10°  as planned
    202/1   B           120°  120° ±10°  as planned
    203/0   C           240°  240° ±10°  as planned
    203/1   C           240°  240° ±10°  as planned

    Left out by --ports: 201/2, 201/3, 202/2, 202/3, 203/2 and 203/3.

    Used 864 readings.
    """
}

test "a named port is dead, and a left-out one is heard" {
  plan_file = two_each.replace("101,0 1", "101,0 1 2 3")
  sources = two_each_toward([0, 0, 120, none, 240, 240]) + [("800,101,2", 0)]
  unused = "52.004,5,800,101,,-70\n52.004,5,800,102,2,-90\n52.0001,5,800,101,2,-50\n"
  expect reported(plan_file, drive(sources) + unused, ["0", "1"]) == """
    The tower doesn't match its plan.

    Band 800, from 72 locations
    signal  antenna  planned   measured  finding
    101/0   A             0°    0° ±10°  as planned
    101/1   A             0°    0° ±10°  as planned
    102/0   B           120°  120° ±10°  as planned
    102/1   B           120°  not heard  missing
    103/0   C           240°  240° ±10°  as planned
    103/1   C           240°  240° ±10°  as planned

    Left out by --ports: 101/2 and 101/3.

    Port 102/1 wasn't heard, though its signal was. Check its cable.

    Used 360 readings. Left out 1 within 50 m of the tower, 2 with no port that the
    plan lists and 72 of ports that --ports doesn't name.
    """
}

test "every port is named, beside a band without ports" {
  plan_file = two_each + "2600,301,,A,0,52,5\n2600,302,,B,120,52,5\n2600,303,,C,240,52,5\n"
  sources = two_each_toward([0, 0, 120, 120, 240, 240])
    + [("2600,301,7", 0), ("2600,302,", 120), ("2600,303,", 240)]
  expect reported(plan_file, drive(sources), ["0", "1"]) == """
    Every signal points as planned.

    Band 800, from 72 locations
    signal  antenna  planned   measured  finding
    101/0   A             0°    0° ±10°  as planned
    101/1   A             0°    0° ±10°  as planned
    102/0   B           120°  120° ±10°  as planned
    102/1   B           120°  120° ±10°  as planned
    103/0   C           240°  240° ±10°  as planned
    103/1   C           240°  240° ±10°  as planned

    Band 2600, from 72 locations
    signal  antenna  planned   measured  finding
    301     A             0°    0° ±10°  as planned
    302     B           120°  120° ±10°  as planned
    303     C           240°  240° ±10°  as planned

    Used 648 readings.
    """
}

test "wherever a left-out port points, its readings change nothing but their count" {
  logged = two_each_toward([0, 0, 120, 120, 280, 280])
  said = reported(four_each, drive(logged + [("800,101,2", each(0, 60, 280))]), ["0", "1"])
  expect said
    == reported(four_each, drive(logged), ["0", "1"])
      + " Left out 72 of ports that --ports doesn't name."
}

test "a tower doesn't pass on its named ports alone" {
  expect reported(four_each, drive(two_each_toward([0, 0, 120, 120, 240, 240])), ["0", "1"]) == """
    The readings don't settle whether the tower matches its plan.

    Band 800, from 72 locations
    signal  antenna  planned   measured  finding
    101/0   A             0°    0° ±10°  as planned
    101/1   A             0°    0° ±10°  as planned
    102/0   B           120°  120° ±10°  as planned
    102/1   B           120°  120° ±10°  as planned
    103/0   C           240°  240° ±10°  as planned
    103/1   C           240°  240° ±10°  as planned

    Left out by --ports: 101/2, 101/3, 102/2, 102/3, 103/2 and 103/3.

    Everything that was judged points as planned, but the tower can't pass until the
    ports that --ports leaves out have been measured too.

    Used 432 readings.
    """
}

test "a tower doesn't pass on one port of each signal" {
  readings = drive(two_each_toward([0, none, 120, none, 240, none]))
  expect reported(two_each, readings, ["0"]) == """
    The readings don't settle whether the tower matches its plan.

    Band 800, from 72 locations
    signal  antenna  planned   measured  finding
    101/0   A             0°    0° ±10°  as planned
    102/0   B           120°  120° ±10°  as planned
    103/0   C           240°  240° ±10°  as planned

    Left out by --ports: 101/1, 102/1 and 103/1.

    Everything that was judged points as planned, but the tower can't pass until the
    ports that --ports leaves out have been measured too.

    Used 216 readings.
    """
}

test "left-out ports aren't said to be all that's lacking when a band has no readings" {
  plan_file = four_each + "2600,301,,A,0,52,5\n2600,302,,B,120,52,5\n"
  said = reported(plan_file, drive(two_each_toward([0, 0, 120, 120, 240, 240])), ["0", "1"])
  expect said.starts_with("The readings don't settle") and not said.contains("can't pass")
}

test "two signals that may be crossed whole aren't split by exchanging their named ports" {
  expect reported(four_each, drive(two_each_toward([120, 120, 0, 0, 240, 240])), ["0", "1"]) == """
    The tower doesn't match its plan.

    Band 800, from 72 locations
    signal  antenna  planned   measured  finding
    101/0   A             0°  120° ±10°  may be crossed
    101/1   A             0°  120° ±10°  may be crossed
    102/0   B           120°    0° ±10°  may be crossed
    102/1   B           120°    0° ±10°  may be crossed
    103/0   C           240°  240° ±10°  as planned
    103/1   C           240°  240° ±10°  as planned

    Left out by --ports: 101/2, 101/3, 102/2, 102/3, 103/2 and 103/3.

    Don't exchange yet: the cables at radio ports 101/0, 101/1, 102/0 and 102/1 may
    be crossed, but --ports leaves out 101/2, 101/3, 102/2 and 102/3, which could be
    crossed too. Measure all the ports of those signals, or trace the cables by
    hand.

    Used 432 readings.
    """
}

test "a left-out port holds a group just when its own signal is in it" {
  signal = each(101, 102, 103)
  plan_file = two_each.replace("{signal},0 1", "{signal},0 1 2")
  said = reported(plan_file, drive(two_each_toward([0, 120, 0, 120, 240, 240])), ["0", "1"])
  expect said.contains("1. Exchange the band 800 cables at radio ports 101/1 and 102/0.")
    == (signal == 103)
  expect said.contains("--ports leaves out {signal}/2, which") == (signal != 103)
}

test "a group that's held for another reason still gives that one" {
  said = reported(four_each, drive(two_each_toward([120, 120, 0, none, 240, 240])), ["0", "1"])
  expect said.contains("but signal 102/1 has to be found first.")
}

// At 300°, 102/0 could be on antenna A, which has turned, while 101/1 is on C and 103/0 on B.
test "a swap with a turned antenna is held just when a left-out port could make a ring of it" {
  plan_file = header + "800,101,0 1,A,0,52,5\n800,102,0,B,120,52,5\n800,103,0,C,240,52,5\n"
  first = each(300, 0)
  sources: List<(Text, Int)> = [("800,101,0", first), ("800,102,0", 300), ("800,103,0", 120)]
  said = unwrapped(reported(plan_file, drive(sources), ["0"]))
  expect said.contains("1. Exchange the band 800 cables at radio ports 102/0 and 103/0.")
    == (first == 0)
  expect said.contains(
    "Don't exchange yet: the cables at radio ports 102/0 and 103/0 may be crossed, but one of them"
      + " could instead be crossed with a port that --ports leaves out."
  ) == (first == 300)
}

const four_sectors = header
  + "800,101,0 1,A,60,52,5\n800,102,0 1,B,120,52,5\n800,103,0 1,C,240,52,5\n800,104,0 1,D,0,52,5\n"

test "a port that may be crossed with a left-out one isn't just called turned" {
  sources = two_each_toward([120, 60, 120, 60, 240, 240, 0, 0])
  expect reported(four_sectors, drive(sources), ["0"]) == """
    The tower doesn't match its plan.

    Band 800, from 72 locations
    signal  antenna  planned   measured  finding
    101/0   A            60°  120° ±10°  points elsewhere
    102/0   B           120°  120° ±10°  as planned
    103/0   C           240°  240° ±10°  as planned
    104/0   D             0°    0° ±10°  as planned

    Left out by --ports: 101/1, 102/1, 103/1 and 104/1.

    Antenna A has turned about 60° clockwise, or its azimuth was recorded wrongly:
    signal 101/0 on band 800 points to 120° (plan: 60°). Check it with a compass. A
    crossing with a port that --ports leaves out would look the same, so measure all
    the ports first.

    Used 288 readings. Left out 288 of ports that --ports doesn't name.
    """
}

test "a port that may be crossed with a left-out one doesn't prove the record mistaken" {
  plan_file = four_sectors
    + "1800,201,,A,60,52,5\n1800,202,,B,120,52,5\n1800,203,,C,240,52,5\n1800,204,,D,0,52,5\n"
  sources = two_each_toward([120, 60, 120, 60, 240, 240, 0, 0])
    + [("1800,201,", 60), ("1800,202,", 120), ("1800,203,", 240), ("1800,204,", 0)]
  expect reported(plan_file, drive(sources), ["0"]) == """
    The tower doesn't match its plan.

    Band 800, from 72 locations
    signal  antenna  planned   measured  finding
    101/0   A            60°  120° ±10°  points elsewhere
    102/0   B           120°  120° ±10°  as planned
    103/0   C           240°  240° ±10°  as planned
    104/0   D             0°    0° ±10°  as planned

    Left out by --ports: 101/1, 102/1, 103/1 and 104/1.

    Band 1800, from 72 locations
    signal  antenna  planned   measured  finding
    201     A            60°   60° ±10°  as planned
    202     B           120°  120° ±10°  as planned
    203     C           240°  240° ±10°  as planned
    204     D             0°    0° ±10°  as planned

    The record of antenna A may be mistaken. One antenna would point all its bands
    the same way, but signal 101/0 on band 800 points to 120° (plan: 60°) and signal
    201 on band 1800 points to 60° (plan: 60°). Check which antenna each of those is
    really on. A crossing with a port that --ports leaves out would look the same,
    so measure all the ports first.

    Used 576 readings. Left out 288 of ports that --ports doesn't name.
    """
}

test "a named port is dead, and only a left-out one of its signal is heard" {
  sources = two_each_toward([none, 60, 120, 120, 240, 240, 0, 0])
  expect reported(four_sectors, drive(sources), ["0"]) == """
    The tower doesn't match its plan.

    Band 800, from 72 locations
    signal  antenna  planned   measured  finding
    101/0   A            60°  not heard  missing
    102/0   B           120°  120° ±10°  as planned
    103/0   C           240°  240° ±10°  as planned
    104/0   D             0°    0° ±10°  as planned

    Left out by --ports: 101/1, 102/1, 103/1 and 104/1.

    Port 101/0 wasn't heard, though its signal was. Check its cable.

    Used 216 readings. Left out 288 of ports that --ports doesn't name.
    """
}

test "a signal is called off the air just when none of its ports was heard, named or not" {
  var directions: List<Int?> = [0, 0, 120, 120, 240, 240]
  for port in [2, 3] {
    if each(false, true) { directions[port] = none }
  }

  // None of these counts as hearing signal 102.
  unusable = "52.0001,5,800,102,1,-50\n53,5,800,102,1,-99\n52.004,5,800,102,1,\n"
    + "52.004,5,800,102,7,-70\n52.004,5,1800,102,1,-70\n"
  named: List<Text> = if each(false, true) { ["0"] } else { ["0", "1"] }
  said = reported(two_each, drive(two_each_toward(directions)) + unusable, named)
  is_dead = directions[2] is none
  expect said.contains("Not heard, though") == (is_dead and directions[3] is none)
  expect said.contains("Port 102/0 wasn't heard") == (is_dead and directions[3] is not none)
}
