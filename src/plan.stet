// The site plan: where the tower is, and which signal should leave each antenna in which direction.
import csv
import ./bearing { Bearing }
import ./geo { Latitude, Longitude, Position }
import ./rows { InvalidFile, Name }

// Antennas on one roof or mast may be listed this far from the first, and still be one site.
const site_radius_meters = 50.0

// One signal, and the antenna that's meant to carry it. An antenna's name is the same on every band
// that it carries.
pub data Sector { signal: Name, antenna: Name, azimuth: Bearing }

// The rest of the program numbers a band's signals and antennas by their place in `sectors`.
pub data Band { name: Name, sectors: List<Sector> }

// The crew knows signals and antennas only by name, so each name has to mean just one of them.
pub spec fn Band.has_distinct_names(self) -> Bool {
  every at, sector in @sectors {
    every earlier in @sectors[..at] {
      earlier.signal != sector.signal and earlier.antenna != sector.antenna
    }
  }
}

pub data Plan { tower: Position, bands: List<Band> }

// True if the plan points one antenna in different directions on different bands.
pub fn Plan.disagrees_about(self, antenna: Str, tolerance: Int) -> Bool {
  claim result == @is_contradictory(antenna, tolerance)

  listed = @bands.flat_map(band => band.sectors.filter(sector => sector.antenna == antenna))
  listed.any(a => listed.any(b => bearing.separation(a.azimuth, b.azimuth) > tolerance))
}

pub spec fn Plan.is_contradictory(self, antenna: Str, tolerance: Int) -> Bool {
  rows = @bands.flat_map(band => band.sectors)
  rows.any(a => rows.any(b => {
    a.antenna == antenna
      and b.antenna == antenna
      and bearing.separation(a.azimuth, b.azimuth) > tolerance
  }))
}

type Azimuth = F64 where 0.0 <= it <= 360.0, "must be from 0 to 360"

data Row {
  band: Name,
  signal: Name,
  antenna: Name,
  azimuth: Azimuth,
  latitude: Latitude,
  longitude: Longitude,
}

Row is csv.Csv

pub fn parse(text: Str) -> Plan {
  claim if succeeds {
    every band in result.bands { band.has_distinct_names() }
  }

  var tower: Position? = none
  var bands = Map<Text, Band>()
  rows.read_each<Row>(text, (row, line) => {
    invariant every _, band in bands { band.has_distinct_names() }

    position = Position { latitude: row.latitude, longitude: row.longitude }
    if tower is none { tower = position }
    if tower is some(first) and geo.offset(first, position).distance() > site_radius_meters {
      fail InvalidFile {
        message: "the tower is over {site_radius_meters} m from the first row's, on line {line}",
      }
    }

    bands.get_or_insert(row.band, Band { name: row.band, sectors: [] }).add(row, line)
  })

  Plan {
    tower: tower else fail InvalidFile { message: "the plan lists no antennas" },
    bands: bands.values(),
  }
}

fn Band.add(edit self, row: Row, line: Int) {
  claim if (old self).has_distinct_names() { @has_distinct_names() }

  if @sectors.any(sector => sector.signal == row.signal) {
    fail InvalidFile { message: "band {@name} already has signal {row.signal}, on line {line}" }
  }

  if @sectors.any(sector => sector.antenna == row.antenna) {
    fail InvalidFile { message: "band {@name} already has antenna {row.antenna}, on line {line}" }
  }

  azimuth = bearing.nearest(row.azimuth)
  @sectors.push(Sector { signal: row.signal, antenna: row.antenna, azimuth })
}
