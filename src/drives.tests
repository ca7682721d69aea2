// Simulated drives around a tower, for the other tests.
//
// The antennas here deliberately have another shape than the one that the program fits: a power of
// a cosine, with a rippled back lobe.
import random
import ./bearing { Bearing }
import ./geo { Position }
import ./plan { Band, Plan, Source }
import ./survey { BandSurvey, Location }

pub data Antenna { azimuth: Bearing, beamwidth: F64 = 65.0, power: F64 = 0.0 }

pub data Drive {
  seed: Int = 1,
  location_count: Size = 400,
  // The drive goes clockwise from `start`, for `span` degrees.
  start: Bearing = 0,
  span: Int = 360,
  // Fading of each signal at each location, in dB. Half as much again persists over 20° of bearing.
  noise: F64 = 3.0,
  // The receiver misses a signal that's this many dB below the strongest.
  range: F64 = 30.0,
}

pub fn pointing_at(azimuths: [Bearing]) -> List<Antenna> {
  azimuths.map(azimuth => Antenna { azimuth })
}

fn Antenna.gain(self, toward: Bearing) -> F64 {
  off = F64(toward - @azimuth).to_radians()
  exponent = F64(0.5).ln() / (@beamwidth / 4.0).to_radians().cos().ln()
  front = (off / 2.0).cos().abs().pow(exponent)
  back = 0.004 * (1.0 + 0.6 * (5.0 * off).cos())
  @power + 10.0 * (front + back).log10()
}

pub fn Drive.around(self, antennas: [Antenna]) -> List<Location> {
  var rng = random.new(@seed)
  scattering = antennas.map(_ => List.filled_by(18, _ => rng.normal() * @noise / 2.0))
  List.filled_by(@location_count, _ => {
    bearing = (@start + rng.below(@span)) % 360
    path_loss = 70.0 + 30.0 * rng.float()
    levels = List.filled_by(antennas.size, at => {
      antennas[at].gain(bearing) - path_loss + scattering[at][bearing / 20] + rng.normal() * @noise
    })

    faintest = (levels.max() else panic("a tower has an antenna")) - @range
    Location {
      bearing,
      strengths: levels.map(level => if level >= faintest { some(level) } else { none }),
    }
  })
}

pub fn Drive.survey(self, antennas: [Antenna]) -> BandSurvey {
  BandSurvey { locations: @around(antennas), unlisted_signals: [] }
}

// A band with signal 1 on antenna A, signal 2 on antenna B, and so on.
pub fn band(name: Str, azimuths: [Bearing]) -> Band {
  sources = List.filled_by(azimuths.size, at => {
    Source { signal: "{at + 1}", antenna: "{Char(u8(65 + at))}", azimuth: azimuths[at] }
  })

  Band { name, sources }
}

// The same band, with ports 0, 1 and so on for each signal, as many as `counts` says.
pub fn with_ports(plain: Band, counts: [Int]) -> Band {
  var sources = List<Source>()
  for at, source in plain.sources {
    for port in 0..counts[at] { sources.push(Source { ..source, port: some("{port}") }) }
  }

  Band { name: plain.name, sources }
}

pub fn site(take bands: List<Band>) -> Plan {
  Plan { tower: Position { latitude: 0.0, longitude: 0.0 }, bands }
}
