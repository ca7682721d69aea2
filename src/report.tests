import ./band_check { Rules }
import ./bearing { Bearing }
import ./drives { Antenna, Drive, pointing_at }
import ./prose { unwrapped }
import ./survey { BandSurvey, Survey }
import ./towers { Tower, driven_round, toward }

const usual: List<Bearing> = [0, 120, 240]

fn surveyed(actual: [Bearing], drive: Drive = Drive {}) -> BandSurvey {
  drive.survey(pointing_at(actual))
}

// Reports on bands 800 and 1800, or just the first, with the line breaks taken out.
fn worded_from_drives(bands: [(List<Bearing>, BandSurvey)], rules: Rules = Rules {}) -> Text {
  site =
    drives.site(List.filled_by(bands.size, at => drives.band("{800 + 1000 * at}", bands[at].0)))
  readings = Survey { bands: bands.map(band => band.1), counts: Counts {} }
  unwrapped(text(diagnosis.diagnose(site, readings, rules), readings.counts))
}

test "three crossed cables get two numbered exchanges" {
  said = worded_from_drives([(usual, surveyed([120, 240, 0]))])
  expect said.contains("The cables at antennas A, B and C are crossed.")
  expect said.contains(
    "1. Exchange the band 800 cables at antennas A and B."
      + " 2. Exchange the band 800 cables at antennas B and C."
  )
}

test "the table puts each of three crossed signals on the antenna that it points along" {
  said = worded_from_drives([(usual, surveyed([120, 240, 0]))])
  expect said.contains("crossed, on antenna B 2 B 120°")
  expect said.contains("crossed, on antenna C 3 C 240°")
  expect said.contains("crossed, on antenna A The cables")
}

test "the table doesn't pass the signals of a swap that's held" {
  said = worded_from_drives([(usual, surveyed([120, 0, 240]))], Rules { margin: 150 })
  expect said.contains("may be crossed 2 B 120°")
  expect said.contains("may be crossed 3 C 240°")
  expect said.count("as planned") == 1
}

test "a swap that isn't recommended says why, and lists no exchange" {
  (said, reason) = match each(0..4) {
    0 => (
      worded_from_drives([(usual, surveyed([120, 0, 240], Drive { start: 30, span: 280 }))]),
      "More readings are needed before anyone climbs: from 340° clockwise to 20°",
    )
    1 => (
      worded_from_drives([(usual, surveyed([120, 0, 240]))], Rules { margin: 150 }),
      "and the margin is 150°. They may have turned instead",
    )
    2 => (worded_from_drives([(usual, surveyed([120, 0, 10]))]), "two signals point the same way")
    else => (
      worded_from_drives([([120, 0, 240], surveyed(usual)), (usual, surveyed(usual))]),
      "The record of antenna A is mistaken: the plan gives it different azimuths",
    )
  }

  expect said.contains("Don't exchange yet: the cables at antennas A and B may be crossed")
  expect said.contains(reason)
  expect not said.contains("Exchange")
}

test "each fault of an antenna or the record is explained" {
  turned = surveyed([315, 120, 240])
  expect worded_from_drives([(usual, turned)])
    .contains("° counterclockwise, or its azimuth was recorded")
  expect worded_from_drives([(usual, turned), (usual, surveyed(usual))])
    .contains("The record of antenna A is mistaken. One antenna would point all its bands")
  expect worded_from_drives([(usual, surveyed([40, 160, 280]))])
    .contains("° clockwise of its azimuth. Most")
}

test "a missing signal is shown beside those that the plan doesn't list" {
  var antennas = pointing_at(usual)
  antennas[1].power = -100.0
  readings = BandSurvey { ..Drive {}.survey(antennas), unlisted_signals: ["20"] }
  said = worded_from_drives([(usual, readings)])
  expect said.contains("2 B 120° not heard missing")
  expect said.contains("Heard on this band, but not in the plan: 20.")
}

test "a signal that's crossed onto an antenna that the drive missed isn't just called off the air" {
  drive = Drive { start: 305, span: 110, noise: 1.0, range: 8.0 }
  said = worded_from_drives([([0, 180], surveyed([180, 0], drive))])
  expect said.contains("1 A 0° not heard missing")
  expect said.contains("points where the drive didn't go")
}

test "readings that settle nothing come with advice" {
  expect worded_from_drives([(usual, surveyed(usual, Drive { location_count: 0 }))])
    .contains("There are no usable readings of this band.")
  expect worded_from_drives([(usual, surveyed(usual, Drive { location_count: 5 }))])
    .contains("all round")
  expect worded_from_drives([(usual, surveyed(usual, Drive { range: 0.0 }))])
    .contains("log the weak signals too")
  expect worded_from_drives([([0], surveyed([0]))]).contains("nothing to compare it with")
}

// The whole report on one band, without its line breaks or its tally.
fn worded_from_estimates(
  planned: [Bearing],
  estimates: [Estimate],
  rules: Rules = Rules {},
) -> Text {
  found = Tower { bands: [driven_round("800", planned, estimates)], rules }.diagnosis()
  unwrapped(text(found, Counts {})).trim_suffix(" Used 0 readings.")
}

const headings = "Band 800, from 360 locations signal antenna planned measured finding"

test "the whole report on three crossed cables, beside one that's right" {
  expect worded_from_estimates(
    [0, 90, 180, 270],
    [toward(2), toward(175, 20), toward(270), toward(91, 30)],
  )
    == "The tower doesn't match its plan. {headings}"
      + " 1 A 0° 2° ±10° as planned"
      + " 2 B 90° 175° ±20° crossed, on antenna C"
      + " 3 C 180° 270° ±10° crossed, on antenna D"
      + " 4 D 270° 91° ±30° crossed, on antenna B"
      + " The cables at antennas B, C and D are crossed. That fits 116° per cable better than the"
      + " plan, and the margin is 30°. Signals that were written in the wrong rows of the plan"
      + " would look the same, so check those first. Then:"
      + " 1. Exchange the band 800 cables at antennas B and C."
      + " 2. Exchange the band 800 cables at antennas C and D."
}

test "the whole report on signals that can't be placed" {
  expect worded_from_estimates(usual, [toward(0), toward(145, 30), :unclear])
    == "The readings don't settle whether the tower matches its plan. {headings}"
      + " 1 A 0° 0° ±10° as planned"
      + " 2 B 120° 145° ±30° not confirmed"
      + " 3 C 240° unclear not confirmed"
      + " More readings are needed before anyone climbs, to place signal 2 (planned for 120°) and 3"
      + " (planned for 240°). Drive more roads around the tower, most of all between the sectors,"
      + " and log the weak signals too, all at the same spots."
}

test "the whole report on a missing signal" {
  expect worded_from_estimates(usual, [toward(0), toward(120), :silent])
    == "The tower doesn't match its plan. {headings}"
      + " 1 A 0° 0° ±10° as planned 2 B 120° 120° ±10° as planned 3 C 240° not heard missing"
      + " Not heard, though the drive went through the planned sector: signal 3. Either it's off"
      + " the air, or the plan names the wrong signal."
}

test "the whole report on a swap that waits for one of its signals" {
  expect worded_from_estimates(usual, [toward(0), toward(240), :unclear])
    == "The tower doesn't match its plan. {headings}"
      + " 1 A 0° 0° ±10° as planned"
      + " 2 B 120° 240° ±10° may be crossed"
      + " 3 C 240° unclear may be crossed"
      + " Don't exchange yet: the cables at antennas B and C may be crossed, but it takes more"
      + " readings to be sure."
      + " More readings are needed before anyone climbs, to place signal 3 (planned for 240°). Drive"
      + " more roads around the tower, most of all between the sectors, and log the weak signals too,"
      + " all at the same spots."
}

test "a swap that waits for a missing signal doesn't ask for another drive" {
  said = worded_from_estimates(usual, [:silent, toward(0), toward(240)])
  expect not said.contains("more readings")
  expect said.contains("A and B may be crossed, but signal 1 has to be found first.")
}

test "a swap that would leave two antennas off their azimuths isn't reported as one" {
  tower = Tower { bands: [driven_round("800", usual, [toward(90), toward(30), toward(240)])] }
  expect tower.diagnosis().bands[0].crossings.map(crossing => crossing.verdict) == [:no_match]

  said = text(tower.diagnosis(), Counts {})
  expect said.count("points elsewhere") == 2 and not said.contains("crossed")
}

test "a swap that a turned mount explains better is held, until the plan has the true azimuths" {
  estimates = [toward(102), toward(222), toward(342)]
  said = worded_from_estimates(usual, estimates)
  expect said.contains("A, B and C may be crossed, but the signals are all off by about one angle")
  expect not said.contains("Exchange")

  expect worded_from_estimates([102, 222, 342], estimates)
    .starts_with("Every signal points as planned.")
  expect worded_from_estimates([342, 102, 222], estimates).contains("2. Exchange")
}

test "a tie is held, and the crew is told to trace the cables" {
  said = worded_from_estimates([0, 120, 0, 120], [toward(120), toward(0), toward(120), toward(0)])
  expect said.count("may be crossed, but another arrangement fits as well") == 2
  expect said.contains("Trace the cables by hand.") and not said.contains("Exchange")
}

test "a swap that fits worse than the plan isn't offered in place of two turned antennas" {
  said = worded_from_estimates(usual, [toward(110), toward(175), toward(240)])
  expect not said.contains("crossed")
  expect said.contains("Antenna A has turned about 110°")
  expect said.contains("Antenna B has turned about 55°")
}

test "no antenna is blamed for the signals of a swap that's held" {
  said = worded_from_estimates(usual, [toward(120), toward(0), toward(10)])
  expect said.contains("1 A 0° 120° ±10° may be crossed 2 B 120° 0° ±10° may be crossed")
  expect not said.contains("Antenna A") and not said.contains("Antenna B")
}

test "a plan that contradicts itself holds its swap, and is shown what was measured" {
  estimates = usual.map(azimuth => toward(azimuth))
  tower = Tower {
    bands: [driven_round("800", [120, 0, 240], estimates), driven_round("1800", usual, estimates)],
  }

  said = unwrapped(text(tower.diagnosis(), Counts {}))
  expect said.contains("may be crossed, but the plan has to be corrected first.")
  expect said.contains(
    "The record of antenna B is mistaken: the plan gives it different azimuths on different bands."
      + " The readings show that signal 2 on band 1800 points to 120° (plan: 120°)."
  )
}

// The paragraphs on a tower with two ports to each signal on band 800, and on band 1800 as planned.
fn advice_on_ports(estimates: [Estimate], rules: Rules = Rules {}) -> List<Text> {
  var low = driven_round("800", usual, estimates)
  low.band = drives.with_ports(low.band, [2, 2, 2])
  high = driven_round("1800", usual, usual.map(azimuth => toward(azimuth)))
  said = text(Tower { bands: [low, high], rules }.diagnosis(), Counts {})
  said.split_text("\n\n")
    .filter(block => not block.starts_with("Band ") and not block.starts_with("Used "))
    .map(block => unwrapped(block))
}

const faulty = "The tower doesn't match its plan."

test "split signals and dead ports are reported in plan order, and blame no record" {
  expect advice_on_ports([:silent, toward(0), toward(120), toward(170), toward(240), :silent]) == [
    faulty,
    "Port 1/0 wasn't heard, though its signal was. Check its cable.",
    "The ports of signal 2 point different ways, so they aren't on one antenna. Trace their cables by hand.",
    "Port 3/1 wasn't heard, though its signal was. Check its cable.",
  ]
}

test "ports that are all within the tolerance point together, as bands do" {
  expect advice_on_ports([
    toward(345),
    toward(15),
    toward(120),
    toward(120),
    toward(240),
    toward(240),
  ]) == ["Every signal points as planned."]
}

test "a signal with no port that was heard is missing as a whole" {
  expect advice_on_ports([toward(0), toward(0), :silent, :silent, :unclear, :silent])[1..3] == [
    "Port 3/1 wasn't heard, though its signal was. Check its cable.",
    "Not heard, though the drive went through the planned sector: signal 2/0 and 2/1. Either it's off the air, or the plan names the wrong signal.",
  ]
}

test "half a repair is held with its reason, and blames no antenna or record" {
  expect advice_on_ports([
    toward(60),
    toward(120),
    toward(0),
    toward(120),
    toward(240),
    toward(240),
  ])
    == [
      faulty,
      "Don't exchange yet: the cables at radio ports 1/1 and 2/0 may be crossed, but exchanging them"
        + " would leave a signal's ports pointing different ways. Trace the cables by hand.",
    ]
}

test "a group waits for a dead port that isn't one of its own" {
  expect advice_on_ports([:silent, toward(120), toward(0), toward(120), toward(240), toward(240)])
    == [
      faulty,
      "Don't exchange yet: the cables at radio ports 1/1 and 2/0 may be crossed, but signal 1/0 has to be found first.",
      "Port 1/0 wasn't heard, though its signal was. Check its cable.",
    ]
}

test "an antenna is still judged by the ports that a group has on it, if they point together" {
  said =
    advice_on_ports([toward(40), toward(120), toward(40), toward(120), toward(240), toward(240)])
  expect said[1].ends_with("1. Exchange the band 800 cables at radio ports 1/1 and 2/0.")
  expect said[2].starts_with("The record of antenna A is mistaken.")
  expect said[2].contains("signal 1/0 on band 800 points to 40° (plan: 0°), signal 2/0 on band 800")
}

expect tally(Counts { used: 9, unlisted: 4, too_far: 3 })
  == "Used 9 readings. Left out 4 of signals that aren't in the plan and 3 beyond --max-distance."

expect tally(Counts { used: 1 }) == "Used 1 reading."

expect tally(Counts { used: 9, too_near: 2, blank: 1 })
  == "Used 9 readings. Left out 2 within 50 m of the tower and 1 with no position or strength."

expect tally(Counts { used: 9, unlisted_port: 3, blank: 1 })
  == "Used 9 readings. Left out 1 with no position or strength and 3 with no port that the plan lists."

expect tally(Counts { used: 1200, blank: 999, left_out_port: 1_000_000 })
  == "Used 1,200 readings. Left out 999 with no position or strength and 1,000,000 of ports that --ports doesn't name."

expect wrapped("{"a".repeat(78)} ° b") == "{"a".repeat(78)} °\nb\n"
