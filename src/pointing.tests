import random
import ./drives { Antenna, Drive, pointing_at }

fn in_order(count: Size) -> List<Size> { List.filled_by(count, at => at) }

fn estimates(antennas: [Antenna], drive: Drive = Drive {}) -> List<Estimate> {
  estimate(drive.around(antennas), in_order(antennas.size))
}

// Returns how far off the worst estimate is, or 180 if a signal has none.
fn worst_error(antennas: [Antenna], drive: Drive = Drive {}) -> Int {
  var worst = 0
  for at, found in estimates(antennas, drive) {
    :toward(aim) = found else return 180
    worst = max(worst, bearing.separation(aim.bearing, antennas[at].azimuth))
  }

  worst
}

test "three sectors are found, on either side of north" {
  first: Bearing = each(0, 3, 45, 100, 357)
  azimuths = [first, bearing.rotated(first, 120), bearing.rotated(first, -120)]
  expect worst_error(pointing_at(azimuths), Drive { seed: first }) <= 8
}

test "uneven and narrow sectors are found" {
  expect worst_error(pointing_at([350, 50, 170])) <= 10
  expect worst_error(pointing_at([20, 140])) <= 15
  six = List.filled_by(6, at => Antenna { azimuth: 60 * at, beamwidth: 33.0 })
  expect worst_error(six) <= 8
}

test "a weak signal doesn't make its neighbors seem to have turned" {
  var antennas = pointing_at([0, 120, 240])
  antennas[0].power = -12.0
  expect worst_error(antennas, Drive { seed: each(1..4) }) <= 10
}

test "poorer readings give wider estimates, which still hold the truth" {
  antennas = pointing_at([10, 130, 250])
  drive = each(Drive { noise: 7.0 }, Drive { range: 15.0 })
  for at, found in estimates(antennas, drive) {
    expect found is :toward(aim)
      and aim.uncertainty > 10
      and bearing.separation(aim.bearing, antennas[at].azimuth) < aim.uncertainty
  }
}

test "a signal that's never heard is silent, and the others are still found" {
  var antennas = pointing_at([0, 120, 240])
  antennas[1].power = -100.0
  expect estimates(antennas) is [:toward(_), :silent, :toward(_)]
}

test "a signal that's heard even once isn't silent" {
  var antennas = pointing_at([0, 120, 240])
  antennas[1].power = -100.0
  var locations = Drive {}.around(antennas)
  locations[0].strengths[1] = -130.0
  expect estimate(locations, in_order(3))[1] is :unclear
}

test "a signal that's as strong as the others all round has no direction" {
  var locations = Drive { noise: 0.0 }.around(pointing_at([0, 120, 240]))
  for edit location in locations {
    strongest = location.strengths.filter_map(it => it).max() else panic("one is heard")
    location.strengths[0] = max(location.strengths[0] else strongest - 8.0, strongest - 8.0)
  }

  expect estimate(locations, in_order(3))[0] is :unclear
}

test "no estimate is wider than 45°, however poor the drive" {
  set_time_limit(120s)
  drive = Drive { seed: each(1..9), location_count: 60, noise: 8.0, range: 12.0 }
  for found in estimates(pointing_at([0, 120, 240]), drive) {
    expect if found is :toward(aim) { [10, 20, 30, 45].has(aim.uncertainty) } else { true }
  }
}

test "nothing is made up when there's nothing to compare" {
  expect estimate([], in_order(2)) == [:silent, :silent]
  expect estimates(pointing_at([90])) == [:unclear]
  expect estimates(pointing_at([90, 90]), Drive { seed: each(1..6) }) == [:unclear, :unclear]

  only_the_strongest = Drive { range: 0.0 }
  expect estimates(pointing_at([0, 120, 240]), only_the_strongest).all(found => found is :unclear)
}

test "a signal that points away from the drive has no direction" {
  drive = Drive { seed: each(1..6), start: 90, span: 180 }
  expect estimates(pointing_at([0, 120, 240]), drive)[0] is :unclear
}

test "whatever the mix of beamwidths, an estimate holds the truth" {
  set_time_limit(120s)
  antennas =
    [10, 130, 250].map(azimuth => { Antenna { azimuth, beamwidth: each(33.0, 45.0, 65.0, 90.0) } })

  found = estimates(antennas)
  expect found.any(estimate => estimate is :toward(_))
  for at, estimate in found {
    :toward(aim) = estimate else continue
    expect bearing.separation(aim.bearing, antennas[at].azimuth) <= aim.uncertainty
  }
}

// A scanner that takes the signals in turn logs just one at a location, apart from the `percent` of
// them at which the van was slow.
fn scanned_in_turn(azimuths: [Bearing], percent: Int, seed: Int) -> List<Location> {
  var rng = random.new(seed)
  var locations = Drive { seed, range: 100.0 }.around(pointing_at(azimuths))
  for edit location in locations {
    if rng.below(100) < percent { continue }
    logged = rng.below(azimuths.size)
    for at, edit strength in location.strengths {
      if at != logged { strength = none }
    }
  }

  locations
}

test "a log with one signal at most locations isn't taken to show where they point" {
  expect estimate(scanned_in_turn([0, 180], 5, 33), in_order(2)) == [:unclear, :unclear]
}

test "however many locations have just one signal, none is shown to be off its true direction" {
  set_time_limit(120s)
  azimuths: List<Bearing> = if each(false, true) { [0, 180] } else { [0, 120, 240] }
  percent = each(5, 10, 20, 30, 40, 50, 70, 90)
  for seed in 0..20 {
    locations = scanned_in_turn(azimuths, percent, seed)
    if percent == 90 { expect not profile.has_holes(locations) }
    for at, found in estimate(locations, in_order(azimuths.size)) {
      :toward(aim) = found else {
        // Two antennas that stand back to back can be unclear even from a whole log.
        expect percent < 90 or azimuths.size == 2
        continue
      }

      expect bearing.separation(aim.bearing, azimuths[at]) <= max(20, aim.uncertainty)
    }
  }
}

// Each antenna has four ports, which fade separately.
fn four_ports(azimuths: [Bearing]) -> List<Antenna> {
  azimuths.flat_map(azimuth => List.filled(4, Antenna { azimuth }))
}

fn is_within(found: Estimate, azimuth: Bearing, degrees: Int) -> Bool {
  found is :toward(aim) and bearing.separation(aim.bearing, azimuth) <= degrees
}

test "a port with a lossy cable isn't made unclear by the others on its antenna" {
  var ports = four_ports([0, 120, 240])
  ports[5].power = -12.0
  for at, found in estimate(Drive {}.around(ports), in_order(12), has_ports: true) {
    expect is_within(found, ports[at].azimuth, 10)
  }
}

test "ports don't vouch for each other when there's nothing else to compare them with" {
  drive = Drive { seed: each(1..3) }
  expect estimate(drive.around(four_ports([90, 90])), in_order(8), has_ports: true)
    .all(it => it is :unclear)

  away = Drive { ..drive, start: 90, span: 180 }.around(four_ports([0, 120, 240]))
  expect estimate(away, in_order(12), has_ports: true)[..4].all(found => found is :unclear)
}

test "ports that agree with each other don't make a poor drive look sharp" {
  set_time_limit(120s)
  ports = four_ports([10, 130, 250])
  drive = Drive { seed: each(1..5), range: 15.0 }
  for at, found in estimate(drive.around(ports), in_order(12), has_ports: true) {
    expect found is :toward(aim)
      and aim.uncertainty > 10
      and is_within(found, ports[at].azimuth, aim.uncertainty)
  }
}

// True if an estimate is farther from the truth than its ± figure and the usual tolerance.
fn blames_one(found: [Estimate], antennas: [Antenna]) -> Bool {
  for at, estimate in found {
    :toward(aim) = estimate else continue
    if not is_within(estimate, antennas[at].azimuth, max(20, aim.uncertainty)) { return true }
  }

  false
}

test "wherever the antennas point, none is blamed, and many towers are settled" {
  set_time_limit(120s)
  count = each(2, 3, 4)
  beamwidth = each(33.0, 65.0)
  var rng = random.new(1), blamed_count = 0, settled_count = 0
  for seed in 0..50 {
    antennas = List.filled_by(count, _ => Antenna { azimuth: rng.below(360), beamwidth })
    found = estimates(antennas, Drive { seed, noise: 2.0 })
    if blames_one(found, antennas) { blamed_count += 1 }
    if found.all(estimate => estimate is :toward(_)) { settled_count += 1 }
  }

  expect blamed_count == 0 and settled_count >= 15
}

test "however weak one of three signals is, no antenna is blamed, and the other two are found" {
  set_time_limit(120s)
  var rng = random.new(1), blamed_count = 0, found_count = 0
  for seed in 0..100 {
    first = rng.below(120)
    var antennas = pointing_at([first, first + 120, first + 240])
    antennas[rng.below(3)].power = -45.0 * rng.float()
    found = estimates(antennas, Drive { seed })
    if blames_one(found, antennas) { blamed_count += 1 }
    if found.count(estimate => estimate is :toward(_)) >= 2 { found_count += 1 }
  }

  expect blamed_count == 0 and found_count >= 90
}
