// Made-up towers with every kind of trouble, for the other tests.
//
// Their signals' directions are given, and not estimated, so a test can try thousands of them.
import random { Rng }
import ./band_check { Rules }
import ./bearing { Bearing, Separation }
import ./diagnosis { Diagnosis }
import ./drives
import ./plan { Band, Source }
import ./pointing { Aim, Estimate }
import ./survey { BandSurvey, Location }

pub data Tower { bands: List<MeasuredBand>, rules: Rules = Rules {} }

// `driven` has the bearing of each location with readings.
pub data MeasuredBand { band: Band, driven: List<Bearing>, estimates: List<Estimate> }

// A band like those of `drives.band`, with a location at every degree.
pub fn driven_round(name: Str, planned: [Bearing], estimates: [Estimate]) -> MeasuredBand {
  MeasuredBand {
    band: drives.band(name, planned),
    driven: List.filled_by(360, at => at),
    estimates,
  }
}

pub fn toward(direction: Bearing, uncertainty: Separation = 10) -> Estimate {
  :toward(Aim { bearing: direction, uncertainty })
}

pub fn made_up(seed: Int) -> Tower {
  var rng = random.new(seed)
  count = 2 + rng.below(5)
  first = rng.below(360)
  planned = List.filled_by(count, at => near(edit rng, first + at * 360 / count, 15))
  mount_turn = if rng.below(10) == 0 { rng.below(360) } else { 0 }
  actual = planned.map(azimuth => {
    near(edit rng, azimuth + mount_turn, if rng.below(8) == 0 { 180 } else { 0 })
  })

  Tower {
    bands: List.filled_by(1 + rng.below(3), at => {
      made_up_band(edit rng, "{800 + 1000 * at}", planned, actual)
    }),
    rules: Rules {
      tolerance: 10 + rng.below(20),
      margin: 1 + rng.below(100),
      locations: 1 + rng.below(5),
    },
  }
}

fn made_up_band(edit rng: Rng, name: Str, planned: [Bearing], actual: [Bearing]) -> MeasuredBand {
  // Each band lists the antennas in its own order, so a name from another band would be wrong.
  var antennas = List.filled_by(planned.size, at => at)
  rng.shuffle(edit antennas)
  sources = antennas.map(at => Source {
    signal: "{name}-{at + 1}",
    antenna: "{Char(u8(65 + at))}",
    azimuth: near(edit rng, planned[at], if rng.below(40) == 0 { 180 } else { 0 }),
  })

  if rng.below(2) == 0 { rng.shuffle(edit antennas) }
  estimates = antennas.map(at => match rng.below(40) {
    0 => Estimate.silent
    1 => Estimate.unclear
    else => Estimate.toward(Aim {
      bearing: near(edit rng, actual[at], 12),
      uncertainty: [10, 10, 10, 20, 30, 45][rng.below(6)],
    })
  })

  start = rng.below(360)
  span = if rng.below(3) == 0 { 200 + rng.below(160) } else { 360 }
  driven = List.filled_by(100, _ => Bearing((start + rng.below(span)) % 360))
  MeasuredBand { band: Band { name, sources }, driven, estimates }
}

// A tower of one band with ports, and the antenna that each port really feeds. With `is_plain`,
// crossed cables are all that's wrong, and the drive shows every port.
pub fn made_up_with_ports(seed: Int, is_plain: Bool) -> (Tower, List<Text>) {
  var rng = random.new(seed)
  count = 2 + rng.below(4)
  first = rng.below(360)
  planned = List.filled_by(count, at => near(edit rng, first + at * 360 / count, 10))
  band = drives.with_ports(drives.band("800", planned), planned.map(_ => 1 + rng.below(4)))

  var fed = copy band.sources
  for _ in 0..rng.below(5) { fed.swap(rng.below(fed.size), rng.below(fed.size)) }
  turned = if is_plain { 0 } else { rng.below(2) * rng.below(360) }
  estimates = fed.map(source => match if is_plain { 2 } else { rng.below(40) } {
    0 => Estimate.silent
    1 => Estimate.unclear
    else =>
      toward(near(edit rng, source.azimuth + if source.antenna == "A" { turned } else { 0 }, 9))
  })

  start = rng.below(360)
  span = if is_plain or rng.below(4) > 0 { 360 } else { 200 + rng.below(160) }
  driven = List.filled_by(span / 4, at => Bearing((start + 4 * at) % 360))
  (Tower { bands: [MeasuredBand { band, driven, estimates }] }, fed.map(source => source.antenna))
}

// The same tower, from a scanner that logs only these ports.
pub fn Tower.keeping(self, names: [Text]) -> Tower {
  site = drives.site(@bands.map(measured => measured.band)).keeping(names)
  var kept = copy self
  for at, measured in @bands {
    kept.bands[at].band = site.bands[at]
    kept.bands[at].estimates = site.bands[at].sources.map(source => {
      measured.estimates[measured.band.sources.find(source) else panic("it's in the whole plan")]
    })
  }

  kept
}

fn near(edit rng: Rng, degrees: Int, reach: Int) -> Bearing {
  (degrees - reach + rng.below(2 * reach + 1)).floor_mod(360)
}

pub fn Tower.diagnosis(self) -> Diagnosis {
  site = drives.site(@bands.map(measured => measured.band))
  bands = @bands.map(measured => {
    locations = measured.driven.map(toward => Location { bearing: toward, strengths: [] })
    readings = BandSurvey { locations, unlisted_signals: [] }
    band_check.judge(site, measured.band, readings, @rules, measured.estimates)
  })

  diagnosis.combine(site, bands, @rules.tolerance)
}
