// The order of the plan's rows changes no direction, recommended swap or outcome.
import random { Rng }
import ./band_check { Rules }
import ./bearing { Bearing }
import ./diagnosis { Diagnosis }
import ./drives { Antenna, Drive }
import ./plan { Band }
import ./pointing { Estimate }
import ./survey { BandSurvey, Counts, Location, Survey }
import ./towers { MeasuredBand, Tower }

// Returns the places of a band's sources, once its rows are shuffled. A row's ports keep their
// order.
fn shuffled(edit rng: Rng, band: Band) -> List<Int> {
  var keys = List.filled_by(band.sources.size, at => at)
  rng.shuffle(edit keys)
  owners = band.owners()
  List.filled_by(band.sources.size, at => at).sorted_by(at => keys[owners[at]])
}

fn reordered(band: Band, order: [Int]) -> Band {
  Band { ..band, sources: order.map(at => band.sources[at]) }
}

// The outcome, and each signal's direction, its status and the antenna that it's found on.
fn findings_by_name(found: Diagnosis) -> List<Text> {
  var lines: List<Text> = [found.outcome().name]
  for checked in found.bands {
    for at, source in checked.band.sources {
      antenna = checked.antenna_of(at).map(on => checked.band.sources[on].antenna) else "none"
      lines.push("{source.name()} {checked.estimates[at]} {checked.status(at)} {antenna}")
    }
  }

  lines.sorted()
}

fn diagnosed_locations(band: Band, take locations: List<Location>) -> Diagnosis {
  readings = Survey { bands: [BandSurvey { locations, unlisted_signals: [] }], counts: Counts {} }
  diagnosis.diagnose(drives.site([band]), readings, Rules {})
}

test "a poor drive gets the same findings, whatever the order of the rows" {
  set_time_limit(120s)
  port_count = each(1, 2)
  var rng = random.new(port_count)
  for seed in 0..20 {
    planned = List.filled_by(2 + rng.below(2), _ => Bearing(rng.below(360)))
    var band = drives.band("800", planned)
    if port_count > 1 { band = drives.with_ports(band, planned.map(_ => port_count)) }
    var antennas =
      band.sources.map(source => Antenna { azimuth: source.azimuth, power: -20.0 * rng.float() })
    antennas.swap(0, rng.below(antennas.size))
    locations = Drive { seed, noise: 5.0, range: 12.0 + 20.0 * rng.float() }.around(antennas)

    order = shuffled(edit rng, band)
    moved = locations.map(it => Location { ..it, strengths: order.map(at => it.strengths[at]) })
    expect findings_by_name(diagnosed_locations(reordered(band, order), moved))
      == findings_by_name(diagnosed_locations(band, locations))
  }
}

// Angles come in steps of 20°, so that arrangements often fit equally well.
fn full_of_ties(edit rng: Rng, has_ports: Bool) -> MeasuredBand {
  planned = List.filled_by(3 + rng.below(5), _ => Bearing(20 * rng.below(18)))
  var measured = towers.driven_round("800", planned, [])
  if has_ports {
    measured.band = drives.with_ports(measured.band, planned.map(_ => 1 + rng.below(2)))
  }

  var actual = measured.band.sources.map(source => source.azimuth)
  for _ in 0..3 { actual.swap(rng.below(actual.size), rng.below(actual.size)) }
  measured.estimates = actual.map(azimuth => match rng.below(12) {
    0 => Estimate.unclear
    1 | 2 => towers.toward(20 * rng.below(18))
    else => towers.toward(azimuth, [10, 10, 30, 45][rng.below(4)])
  })

  measured
}

test "measured directions get the same findings, whatever the order of the rows" {
  set_time_limit(120s)
  has_ports = each(false, true)
  var rng = random.new(1), crossed_count = 0
  for _ in 0..3000 {
    measured = full_of_ties(edit rng, has_ports)
    order = shuffled(edit rng, measured.band)
    moved = MeasuredBand {
      ..measured,
      band: reordered(measured.band, order),
      estimates: order.map(at => measured.estimates[at]),
    }

    found = findings_by_name(Tower { bands: [measured] }.diagnosis())
    expect findings_by_name(Tower { bands: [moved] }.diagnosis()) == found
    if found.any(line => line.contains(" crossed")) { crossed_count += 1 }
  }

  expect crossed_count >= 200
}
