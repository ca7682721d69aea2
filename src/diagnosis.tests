import random
import ./drives { Antenna, Drive, pointing_at }
import ./pointing { Estimate }
import ./survey { Counts }
import ./towers { Tower, driven_round, toward }

const usual: List<Bearing> = [0, 120, 240]

// Each band has its planned azimuths, and the directions that its signals really have.
fn diagnosed_bands(bands: [(List<Bearing>, List<Bearing>)], drive: Drive = Drive {}) -> Diagnosis {
  site = drives.site(List.filled_by(bands.size, at => drives.band("{at}", bands[at].0)))
  surveys = List.filled_by(bands.size, at => {
    Drive { ..drive, seed: drive.seed + at }.survey(pointing_at(bands[at].1))
  })

  diagnose(site, Survey { bands: surveys, counts: Counts {} }, Rules {})
}

fn Diagnosis.recommends_a_swap(self) -> Bool {
  @bands.any(band => band.crossings.any(crossing => crossing.verdict is :recommended))
}

test "a tower passes only when every signal was measured" {
  expect diagnosed_bands([(usual, usual), (usual, usual)]).outcome() is :as_planned
  expect diagnosed_bands([(usual, usual)], Drive { span: 200 }).outcome() is :undecided
  expect diagnosed_bands([(usual, usual), ([90], [90])]).outcome() is :faulty
  expect diagnosed_bands([(usual, usual), ([0], [0])]).outcome() is :undecided
}

test "a missing signal is a fault, even if all else is as planned" {
  var antennas = pointing_at([0, 90, 180, 270])
  antennas[1].power = -100.0
  site = drives.site([drives.band("800", [0, 90, 180, 270])])
  found = diagnose(site, Survey { bands: [Drive {}.survey(antennas)], counts: Counts {} }, Rules {})
  expect List.filled_by(4, signal => found.bands[0].status(signal))
    == [:as_planned, :missing, :as_planned, :as_planned]
  expect found.faults == []
  expect found.outcome() is :faulty
}

test "a swap on one band leaves the other alone, and blames no antenna" {
  found = diagnosed_bands([(usual, [120, 0, 240]), (usual, usual)])
  expect found.outcome() is :faulty
  expect found.bands.map(band => band.crossings.size) == [1, 0]
  expect found.faults == []
}

test "an antenna whose bands have moved together has turned" {
  found = diagnosed_bands([(usual, [315, 120, 240]), (usual, [315, 120, 240])])
  expect found.faults is [:turned(seen)]
    and seen.map(sighting => sighting.antenna) == ["A", "A"]
    and -50 <= average_turn(seen) <= -40
}

test "an antenna can't have turned on only one of its bands" {
  found = diagnosed_bands([(usual, [315, 120, 240]), (usual, usual)])
  expect found.faults is [:bands_disagree(seen)] and seen[0].antenna == "A"
}

test "azimuths that were typed in each other's rows are a mistaken record, not a swap" {
  found = diagnosed_bands([([120, 0, 240], usual), (usual, usual)])
  expect found.faults is [:plan_contradicts_itself("A", _), :plan_contradicts_itself("B", _)]
  expect not found.recommends_a_swap()
}

test "a whole site that's off by one angle is one fault" {
  found = diagnosed_bands([(usual, [320, 80, 200])])
  expect found.faults is [:all_rotated(turn)] and -45 <= turn <= -35
  expect not found.recommends_a_swap()
}

// Each band has its planned azimuths, and its signals' estimates.
fn faults_of(bands: [(List<Bearing>, List<Estimate>)]) -> List<Fault> {
  Tower {
    bands: List.filled_by(bands.size, at => driven_round("{at}", bands[at].0, bands[at].1)),
  }.diagnosis().faults
}

test "north is blamed only when several antennas were all seen to be off by one angle" {
  rotated = [toward(40), toward(160), toward(280)]
  expect faults_of([(usual, rotated)]) == [:all_rotated(40)]

  expect faults_of([([0], [toward(40)])]) is [:turned(_)]
  expect faults_of([(usual, [toward(40), toward(160), :unclear])]) is [:turned(_), :turned(_)]
  expect faults_of([(usual, [toward(40), toward(160), toward(200)])])
    is [:turned(_), :turned(_), :turned(_)]
}

test "a plan that contradicts itself is blamed even when every antenna is off by one angle" {
  found = faults_of([
    (usual, [toward(40), toward(160), toward(280)]),
    ([0, 120, 215], [toward(40), toward(160), toward(255)]),
  ])

  expect found is [:turned(_), :turned(_), :plan_contradicts_itself("C", _)]
}

test "an antenna's bands disagree only if each estimate rules out the other" {
  sharp: List<Estimate> = [toward(50), toward(120), toward(240)]
  expect faults_of([(usual, sharp), (usual, [toward(18), toward(120), toward(240)])])
    is [:bands_disagree(_)]
  expect faults_of([(usual, sharp), (usual, [toward(18, 45), toward(120), toward(240)])])
    is [:turned(_)]
}

test "by default a signal may point 20° from its azimuth, and no more" {
  expect faults_of([(usual, [toward(each(340, 20)), toward(120), toward(240)])]) == []
  expect faults_of([(usual, [toward(each(339, 21)), toward(120), toward(240)])]) is [:turned(_)]
}

test "an average turn that ends in a half is rounded the same way at every azimuth" {
  first = each(-178, -41, 35, 36)
  averages = List.filled_by(360, azimuth => {
    average_turn([first, first + 1].map(degrees => {
      aim = Aim { bearing: bearing.rotated(azimuth, degrees), uncertainty: 10 }
      Sighting { antenna: "A", band: "800", source: "1", azimuth, aim }
    }))
  })

  expect Set.of(averages).size == 1 and first <= averages[0] <= first + 1
}

test "a turned antenna is still named when its cable was crossed too" {
  found = diagnosed_bands([(usual, [120, 40, 240])])
  expect found.recommends_a_swap()
  expect found.faults is [:turned([sighting])]
    and sighting.antenna == "A"
    and sighting.source == "2"
}

test "no drive, however poor or partial, gets a swap recommended on a correct tower" {
  set_time_limit(120s)
  drive = Drive {
    seed: each(1..4),
    span: each(150, 250, 360),
    noise: each(3.0, 8.0),
    range: each(10.0, 30.0),
  }

  expect not diagnosed_bands([(usual, usual)], drive).recommends_a_swap()
}

test "on random towers and drives, only the cables that were crossed are ever exchanged" {
  set_time_limit(120s)
  is_swapped = each(false, true)
  is_turned = each(false, true)
  var rng = random.new(7), found_count = 0
  for seed in 0..50 {
    count = 2 + rng.below(3)
    first = rng.below(360)
    planned = List.filled_by(count, at => Bearing((first + at * 360 / count + rng.below(41)) % 360))
    var actual = copy planned
    if is_swapped { actual.swap(0, 1) }
    if is_turned { actual[rng.below(count)] = rng.below(360) }

    antennas = actual.map(azimuth => {
      Antenna { azimuth, beamwidth: 55.0 + 25.0 * rng.float(), power: 3.0 * rng.normal() }
    })

    drive = Drive {
      seed,
      span: [360, 360, 360, 250][rng.below(4)],
      noise: 2.0 + 4.0 * rng.float(),
      range: 15.0 + 20.0 * rng.float(),
    }

    readings = Survey { bands: [drive.survey(antennas)], counts: Counts {} }
    found = diagnose(drives.site([drives.band("800", planned)]), readings, Rules {})
    for crossing in found.bands[0].crossings {
      if crossing.verdict is not :recommended { continue }
      expect is_swapped and crossing.cables.crossed() == [0, 1]
      found_count += 1
    }
  }

  if is_swapped and not is_turned { expect found_count >= 25 }
}

test "six sectors that have all turned most of the way to the next aren't rewired" {
  planned: List<Bearing> = [0, 60, 120, 180, 240, 300]
  turned = planned.map(azimuth => toward(azimuth + 47))
  expect not Tower { bands: [driven_round("800", planned, turned)] }.diagnosis().recommends_a_swap()
}

test "a narrow antenna beside a wide one doesn't make a correct tower look turned" {
  var antennas = pointing_at(usual)
  antennas[0].beamwidth = 33.0
  antennas[1].beamwidth = 90.0
  antennas[2].beamwidth = 33.0
  readings = Survey { bands: [Drive { seed: 2 }.survey(antennas)], counts: Counts {} }
  expect diagnose(drives.site([drives.band("800", usual)]), readings, Rules {}).faults == []
}

// Each signal has `count` ports, and `actual` has the direction of each port.
fn diagnosed_with_ports(
  planned: [Bearing],
  count: Int,
  actual: [Bearing],
  drive: Drive = Drive {},
) -> Diagnosis {
  band = drives.with_ports(drives.band("800", planned), planned.map(_ => count))
  readings = Survey { bands: [drive.survey(pointing_at(actual))], counts: Counts {} }
  diagnose(drives.site([band]), readings, Rules {})
}

test "a full drive passes a four-port tower about as often as one without ports" {
  set_time_limit(120s)
  actual = usual.flat_map(azimuth => List.filled(4, azimuth))
  var plain_count = 0, ports_count = 0
  for seed in 0..6 {
    drive = Drive { seed, noise: 5.0 }
    if diagnosed_bands([(usual, usual)], drive).outcome() is :as_planned { plain_count += 1 }
    if diagnosed_with_ports(usual, 4, actual, drive).outcome() is :as_planned { ports_count += 1 }
  }

  expect plain_count >= 5 and ports_count >= plain_count - 1
}

test "a band with one signal can't be measured, wherever its ports point" {
  found = diagnosed_with_ports([0], 3, [0, each(0, 120), 240])
  expect found.bands[0].estimates == [:unclear, :unclear, :unclear]
  expect found.outcome() is :undecided
}
