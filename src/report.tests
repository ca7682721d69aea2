import ./band_check { Rules }
import ./bearing { Bearing }
import ./drives { Antenna, Drive, pointing_at }
import ./survey { BandSurvey, Survey }

const usual: List<Bearing> = [0, 120, 240]

fn surveyed(actual: [Bearing], drive: Drive = Drive {}) -> BandSurvey {
  drive.survey(pointing_at(actual))
}

// Reports on bands 800 and 1800, or just the first, with the line breaks taken out.
fn reported(bands: [(List<Bearing>, BandSurvey)], rules: Rules = Rules {}) -> Text {
  site =
    drives.site(List.filled_by(bands.size, at => drives.band("{800 + 1000 * at}", bands[at].0)))
  readings = Survey { bands: bands.map(band => band.1), counts: Counts {} }
  text(diagnosis.diagnose(site, readings, rules), readings.counts).words().list().join(" ")
}

test "three crossed cables get two numbered exchanges" {
  said = reported([(usual, surveyed([120, 240, 0]))])
  expect said.contains("The cables at antennas A, B and C are crossed.")
  expect said.contains(
    "1. Exchange the band 800 cables at antennas A and B."
      + " 2. Exchange the band 800 cables at antennas B and C."
  )
}

test "the table puts each of three crossed signals on the antenna that it points along" {
  said = reported([(usual, surveyed([120, 240, 0]))])
  expect said.contains("crossed, on antenna B 2 B 120°")
  expect said.contains("crossed, on antenna C 3 C 240°")
  expect said.contains("crossed, on antenna A The cables")
}

test "the table doesn't pass the signals of a swap that's held" {
  said = reported([(usual, surveyed([120, 0, 240]))], Rules { margin: 150 })
  expect said.contains("may be crossed 2 B 120°")
  expect said.contains("may be crossed 3 C 240°")
  expect said.count("as planned") == 1
}

test "a swap that isn't recommended says why, and lists no exchange" {
  (said, reason) = match each(0..4) {
    0 => (
      reported([(usual, surveyed([120, 0, 240], Drive { start: 30, span: 280 }))]),
      "More readings are needed before anyone climbs: from 340° clockwise to 20°",
    )
    1 => (
      reported([(usual, surveyed([120, 0, 240]))], Rules { margin: 150 }),
      "and the margin is 150°. They may have turned instead",
    )
    2 => (reported([(usual, surveyed([120, 0, 10]))]), "two signals point the same way")
    else => (
      reported([([120, 0, 240], surveyed(usual)), (usual, surveyed(usual))]),
      "The record of antenna A is mistaken: the plan gives it different azimuths",
    )
  }

  expect said.contains("Don't exchange yet: the cables at antennas A and B may be crossed")
  expect said.contains(reason)
  expect not said.contains("Exchange")
}

test "each fault of an antenna or the record is explained" {
  turned = surveyed([315, 120, 240])
  expect reported([(usual, turned)]).contains("° counterclockwise, or its azimuth was recorded")
  expect reported([(usual, turned), (usual, surveyed(usual))])
    .contains("The record of antenna A is mistaken. One antenna would point all its bands")
  expect reported([(usual, surveyed([40, 160, 280]))]).contains("° clockwise of its azimuth. Most")
}

test "a missing signal is shown beside those that the plan doesn't list" {
  var antennas = pointing_at(usual)
  antennas[1].power = -100.0
  readings = BandSurvey { ..Drive {}.survey(antennas), unlisted_signals: ["20"] }
  said = reported([(usual, readings)])
  expect said.contains("2 B 120° not heard missing")
  expect said.contains("Heard on this band, but not in the plan: 20.")
}

test "readings that settle nothing come with advice" {
  expect reported([(usual, surveyed(usual, Drive { location_count: 0 }))])
    .contains("There are no usable readings of this band.")
  expect reported([(usual, surveyed(usual, Drive { location_count: 5 }))]).contains("all round")
  expect reported([(usual, surveyed(usual, Drive { range: 0.0 }))])
    .contains("log the weak signals too")
  expect reported([([0], surveyed([0]))]).contains("nothing to compare it with")
}

expect tally(Counts { used: 1 }) == "Used 1 reading."

expect tally(Counts { used: 9, too_near: 2, blank: 1 })
  == "Used 9 readings. Left out 2 within 50 m of the tower and 1 with no position or strength."

expect wrapped("{"a".repeat(78)} ° b") == "{"a".repeat(78)} °\nb\n"
