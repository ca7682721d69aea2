import ./drives { Antenna, Drive, pointing_at }

// The plan is for 0°, 120° and 240°.
fn checked(actual: [Antenna], drive: Drive = Drive {}) -> BandCheck {
  band = drives.band("800", [0, 120, 240])
  check(drives.site([band]), band, drive.survey(actual), Rules {})
}

fn BandCheck.statuses(self) -> List<Status> { List.filled_by(3, signal => @status(signal)) }

test "a correct tower is as planned" {
  result = checked(pointing_at([355, 125, 240]), Drive { seed: each(1..4) })
  expect result.statuses() == [:as_planned, :as_planned, :as_planned]
  expect result.gaps() == []
}

test "crossed cables are found, with the antenna that each is on" {
  result = checked(pointing_at([120, 240, 0]))
  expect result.statuses() == [:crossed, :crossed, :crossed]
  expect result.source_at(0) == 2 and result.source_at(1) == 0 and result.source_at(2) == 1
}

test "an antenna that has turned, even onto its neighbor, isn't a swap" {
  result = checked(pointing_at([each(50, 90, 120, 180, 300), 120, 240]))
  expect result.status(0) is :misdirected
  expect result.crossings == []
}

test "a swap that was seen from one side only waits for the other" {
  result = checked(pointing_at([120, 0, 240]), Drive { start: 30, span: 280 })
  expect result.statuses() == [:maybe_crossed, :maybe_crossed, :as_planned]
  expect result.source_at(0) is none
  expect result.gaps() == [Arc { from: 340, to: 20 }]
}

test "the crew is sent to a measured direction, even when the planned ones are covered" {
  band = drives.band("800", [0, 90, 180])
  var readings = Drive {}.survey(pointing_at([0, 90, 235]))
  readings.locations.retain(location => not (245 <= location.bearing <= 305))
  result = check(drives.site([band]), band, readings, Rules {})
  expect result.evidence.coverage.gaps([0, 90, 180]) == []
  expect result.status(2) is :unconfirmed
  expect result.estimates[2] is :toward(aim)
    and result.gaps() == [Arc { from: aim.bearing + 20, to: aim.bearing + 60 }]
}

test "an unheard signal is only missing if the crew went where it should be" {
  var antennas = pointing_at([0, 120, 240])
  antennas[0].power = -100.0
  expect checked(antennas).status(0) is :missing
  expect checked(antennas, Drive { start: 60, span: 240 }).status(0) is :unconfirmed
}

test "an estimate that can't rule out the plan confirms nothing, and blames nothing" {
  band = drives.band("800", [0, 120, 240])
  readings = Drive {}.survey(pointing_at([0, 120, 240]))
  var estimates = pointing.estimate(readings.locations, band.name_order())
  estimates[0] = :toward(Aim { bearing: 28, uncertainty: 30 })
  result = judge(drives.site([band]), band, readings, Rules {}, estimates)
  expect result.status(0) is :unconfirmed
}
