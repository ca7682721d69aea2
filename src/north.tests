// North is no special direction: a tower and its drive, turned together, get the same findings.
import random
import ./band_check { BandCheck, Rules }
import ./bearing { Bearing }
import ./diagnosis { Diagnosis }
import ./drives { Drive, pointing_at }
import ./plan { Band, Source }
import ./pointing { Aim, Estimate }
import ./survey
import ./towers { MeasuredBand, Tower }

fn plus(direction: Int, degrees: Int) -> Bearing { (direction + degrees).floor_mod(360) }

fn turned(tower: Tower, degrees: Int) -> Tower {
  bands = tower.bands.map(measured => MeasuredBand {
    band: Band {
      name: measured.band.name,
      sources: measured.band.sources.map(source => {
        Source { ..source, azimuth: plus(source.azimuth, degrees) }
      }),
    },
    driven: measured.driven.map(toward => plus(toward, degrees)),
    estimates: measured.estimates.map(estimate => {
      :toward(aim) = estimate else return estimate
      Estimate.toward(Aim { ..aim, bearing: plus(aim.bearing, degrees) })
    }),
  })

  Tower { bands, rules: tower.rules }
}

// All that was concluded, apart from any angles.
fn conclusions(found: Diagnosis) -> List<Text> {
  var lines: List<Text> = [found.outcome().name]
  for checked in found.bands {
    for signal in 0..checked.band.sources.size { lines.push(checked.status(signal).name) }
    for crossing in checked.crossings {
      lines.push("{crossing.cables.source_at} {crossing.verdict.name}")
    }
  }

  lines + found.faults.map(fault => match fault {
    :turned(seen) => "{seen[0].antenna} turned"
    :bands_disagree(seen) => "{seen[0].antenna} disagrees"
    :plan_contradicts_itself(antenna, _) => "{antenna} contradicted"
    :all_rotated(_) => "all rotated"
  })
}

// How far the report says that each antenna, or the whole tower, has turned.
fn turns(found: Diagnosis) -> List<Int> {
  found.faults.filter_map(fault => match fault {
    :turned(seen) => some(Int(diagnosis.average_turn(seen)))
    :all_rotated(turn) => some(Int(turn))
    :bands_disagree(_) | :plan_contradicts_itself(_, _) => none
  })
}

// The arcs to drive, turned clockwise. The whole circle has no ends to turn.
fn arcs(checked: BandCheck, degrees: Int) -> List<(Int, Int)> {
  if checked.gaps() is [only] and only.from == 0 and only.to == 359 { return [(0, 359)] }
  checked.gaps().map(gap => (Int(plus(gap.from, degrees)), Int(plus(gap.to, degrees)))).sorted()
}

test "a measured tower gets exactly the same diagnosis, however it's turned" {
  set_time_limit(120s)
  for seed in 0..360 {
    tower = towers.made_up(seed)
    found = tower.diagnosis()

    // Besides each angle once, these put north just either side of an azimuth.
    azimuth = tower.bands[0].band.sources[0].azimuth
    for degrees in [seed, -azimuth, -azimuth - 1] {
      again = turned(tower, degrees).diagnosis()
      expect conclusions(again) == conclusions(found)
      expect turns(again) == turns(found)
      expect again.bands.map(band => arcs(band, 0)) == found.bands.map(band => arcs(band, degrees))
    }
  }
}

const planned: List<Bearing> = [0, 120, 240]

// Writes the two files for a tower at 52° N and its drive, both turned clockwise, and reads them.
fn diagnosed_from_files(actual: [Bearing], drive: Drive, degrees: Int) -> Diagnosis {
  var plan_file = "band,signal,antenna,azimuth,latitude,longitude\n"
  for at, azimuth in planned {
    plan_file.add("800,{at},A{at},{plus(azimuth, degrees)},52,5\n")
  }

  var readings_file = "latitude,longitude,band,signal,dbm\n"
  for stop, location in drive.around(pointing_at(actual)) {
    // Each stop is 30 m farther out than the last, so no two share a square.
    reach = (300.0 + 30.0 * F64(stop)) / 111_195.0
    heading = F64(location.bearing + degrees).to_radians()
    latitude = 52.0 + reach * heading.cos()
    longitude = 5.0 + reach * heading.sin() / F64(52).to_radians().cos()
    for at, strength in location.strengths {
      if strength is some(dbm) { readings_file.add("{latitude},{longitude},800,{at},{dbm}\n") }
    }
  }

  site = plan.parse(plan_file)
  diagnosis.diagnose(site, survey.parse(readings_file, site, 10_000), Rules {})
}

test "a tower and its drive get the same findings from their files, however they're turned" {
  set_time_limit(120s)
  whole = Drive { location_count: 300 }
  (actual, drive, outcome): (List<Bearing>, Drive, Str) = match each(0..6) {
    0 => ([0, 120, 240], whole, "as_planned")
    1 => ([120, 0, 240], whole, "faulty")
    2 => ([120, 240, 0], whole, "faulty")
    3 => ([315, 120, 240], whole, "faulty")
    4 => ([320, 80, 200], whole, "faulty")
    else => ([120, 0, 240], Drive { ..whole, start: 30, span: 280 }, "undecided")
  }

  found = diagnosed_from_files(actual, drive, 0)
  expect found.outcome().name == outcome
  for degrees in [1, 45, 60, 119, 120, 183, 240, 300, 355, 359] {
    again = diagnosed_from_files(actual, drive, degrees)
    expect conclusions(again) == conclusions(found)
    expect arcs(again.bands[0], 0) == arcs(found.bands[0], degrees)

    // The 10° slices start at north, so other turns group the same readings a little differently.
    slack = if degrees % 10 == 0 { 0 } else { 3 }
    for at, estimate in found.bands[0].estimates {
      other = again.bands[0].estimates[at]
      if estimate is :toward(aim) {
        expect other is :toward(moved)
          and bearing.separation(plus(aim.bearing, degrees), moved.bearing) <= slack
      } else {
        expect other == estimate
      }
    }
  }
}

test "even a borderline drive gets the same findings, when it's turned by whole slices" {
  set_time_limit(120s)
  var rng = random.new(3)
  for seed in 0..20 {
    var actual = copy planned
    if rng.below(2) == 0 { actual.swap(0, 1) }
    if rng.below(2) == 0 { actual[rng.below(3)] = rng.below(360) }
    drive = Drive { seed, location_count: 300, span: 260 + rng.below(101), noise: 6.0, range: 18.0 }
    expect conclusions(diagnosed_from_files(actual, drive, 10 + 10 * rng.below(35)))
      == conclusions(diagnosed_from_files(actual, drive, 0))
  }
}
