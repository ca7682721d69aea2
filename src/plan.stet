// The site plan: where the tower is, and which signal should leave each antenna in which direction.
import csv
import ./bearing { Bearing }
import ./geo { Latitude, Longitude, Position }
import ./rows { InvalidFile, Name }

// Antennas on one roof or mast may be listed this far from the first, and still be one site.
const site_radius_meters = 50.0

// What one cable carries, and a reading is of: a signal without ports, or one port of a signal.
// `antenna` is the one that's meant to carry it, whose name is the same on every band. `line` is
// that of its row in the file.
pub data Source { signal: Name, port: Name? = none, antenna: Name, azimuth: Bearing, line: Int = 0 }

// What the report calls the source.
pub fn Source.name(self) -> Text {
  if @port is some(port) { "{@signal}/{port}" } else { @signal }
}

// The rest of the program numbers a band's sources and antennas by their place in `sources`. On a
// band with ports, each connector of an antenna counts as an antenna.
// `left_out` has the ports that --ports leaves out, which aren't judged and have no number.
pub data Band { name: Name, sources: List<Source>, left_out: List<Source> = [] }

pub fn Band.has_ports(self) -> Bool { @sources.any(source => source.port is not none) }

pub fn Band.has_one_signal(self) -> Bool { Set.of(@sources.map(source => source.signal)).size == 1 }

// Returns a number for each source's signal, which also stands for its antenna. The numbers rise
// with the signals' names. Work whose answer depends on where it starts, which is the fit and the
// search for an arrangement, goes by them, so that the order of the rows can't matter.
pub fn Band.owners(self) -> List<Size> {
  names = @sources.map(source => source.signal).sorted()
  @sources.map(source => names.find(source.signal) else panic("it's one of them"))
}

// Returns the places in `sources` by their owners, with a signal's ports as its row has them.
pub fn Band.name_order(self) -> List<Size> {
  owners = @owners()
  List.filled_by(owners.size, at => Size(at)).sorted_by(at => owners[at])
}

// The crew knows signals, ports and antennas only by name, so each name has to mean just one of
// them. Only a signal's ports share its name and its antenna.
pub spec fn Band.has_distinct_names(self) -> Bool {
  every at, source in @sources {
    every earlier in @sources[..at] {
      (earlier.signal == source.signal) == (earlier.antenna == source.antenna)
        and (earlier.port is none) == (source.port is none)
        and (earlier.signal != source.signal or earlier.port != source.port)
    }
  }
}

pub data Plan { tower: Position, bands: List<Band> }

// True if the plan points one antenna in different directions on different bands.
pub fn Plan.disagrees_about(self, antenna: Str, tolerance: Int) -> Bool {
  claim result == @is_contradictory(antenna, tolerance)

  listed = @bands.flat_map(band => band.sources.filter(source => source.antenna == antenna))
  listed.any(a => listed.any(b => bearing.separation(a.azimuth, b.azimuth) > tolerance))
}

pub spec fn Plan.is_contradictory(self, antenna: Str, tolerance: Int) -> Bool {
  rows = @bands.flat_map(band => band.sources)
  rows.any(a => rows.any(b => {
    a.antenna == antenna
      and b.antenna == antenna
      and bearing.separation(a.azimuth, b.azimuth) > tolerance
  }))
}

// A list of port names that doesn't suit the plan.
pub data InvalidPorts { message: Text }

// Returns the plan with all but the named ports left out.
pub fn Plan.keeping(self, names: [Text]) -> Plan {
  claim if succeeds {
    identical(result.tower, @tower)
      and result.bands.size == @bands.size
      and every at, band in @bands { result.bands[at].is_narrowed(band, names) }
  }

  // It's refused just when a name is no signal's port, or a signal would have no port to judge.
  claim succeeds
    == (names.all(name => @has_port(name)) and @bands.all(band => band.keeps_every_signal(names)))

  sources = @bands.flat_map(band => band.sources)
  unknown = names.filter(name => not sources.any(source => source.port == name))
  if not unknown.is_empty() {
    listed = Set.of(unknown).keys().sorted().join(" or ")
    fail InvalidPorts { message: "no signal of the plan has a port named {listed}" }
  }

  bands = @bands.map(band => band.keeping(names))
  prove every at, band in @bands {
    bands[at].lost_ports().is_empty() == band.keeps_every_signal(names)
  } by {
    loses_no_signal(bands[at], band, names)
  }

  lost = bands.flat_map(band => band.lost_ports().map(source => (band.name, source)))
  if lost.min_by(((_, source)) => source.line) is some((band, source)) {
    fail InvalidPorts { message: "leaves signal {source.signal} on band {band} with no port" }
  }

  Plan { tower: @tower, bands }
}

// The band has just the original's named ports, in order, and the rest are left out, in order.
spec fn Band.is_narrowed(self, original: Band, names: [Text]) -> Bool {
  @name == original.name
    and @sources == original.sources.filter(source => source.is_named(names))
    and @left_out
      == original.left_out + original.sources.filter(source => not source.is_named(names))
}

spec fn Plan.has_port(self, name: Text) -> Bool {
  @bands.any(band => band.sources.any(source => source.port == name))
}

spec fn Band.keeps_every_signal(self, names: [Text]) -> Bool {
  @left_out.all(port => @keeps_signal(port.signal, names))
    and @sources.all(port => @keeps_signal(port.signal, names))
}

spec fn Band.keeps_signal(self, signal: Text, names: [Text]) -> Bool {
  @sources.any(source => source.signal == signal and source.is_named(names))
}

// A signal without ports needs no naming.
spec fn Source.is_named(self, names: [Text]) -> Bool {
  @port is none or any name in names { @port == name }
}

// Naming every port changes nothing.
pub proof fn naming_all_changes_nothing(plan: Plan, names: [Text]) {
  require every band in plan.bands {
    every source in band.sources { source.is_named(names) }
  }

  claim if plan.keeping(names) returns kept {
    identical(kept.tower, plan.tower) and kept.bands == plan.bands
  }
}

proof fn loses_no_signal(narrowed: Band, original: Band, names: [Text]) {
  require narrowed.is_narrowed(original, names)
  claim narrowed.lost_ports().is_empty() == original.keeps_every_signal(names)

  prove every signal: Text {
    narrowed.sources.any(source => source.signal == signal) == original.keeps_signal(signal, names)
  }

  prove narrowed.lost_ports().is_empty()
    == narrowed.left_out.all(port => original.keeps_signal(port.signal, names))
}

fn Band.keeping(self, names: [Text]) -> Band {
  claim result.is_narrowed(self, names)

  Band {
    name: @name,
    sources: @sources.filter(source => source.is_kept(names)),
    left_out: @left_out + @sources.filter(source => not source.is_kept(names)),
  }
}

fn Source.is_kept(self, names: [Text]) -> Bool {
  if @port is some(port) { names.has(port) } else { true }
}

// Returns the left-out ports of the signals that have no others.
fn Band.lost_ports(self) -> List<Source> {
  @left_out.filter(port => not @sources.any(source => source.signal == port.signal))
}

type Azimuth = F64 where 0.0 <= it <= 360.0, "must be from 0 to 360"

data Row {
  band: Name,
  signal: Name,
  antenna: Name,
  azimuth: Azimuth,
  latitude: Latitude,
  longitude: Longitude,
}

Row is csv.Csv

pub fn parse(text: Str) -> Plan {
  claim if succeeds {
    every band in result.bands { band.has_distinct_names() }
  }

  var tower: Position? = none
  var bands = Map<Text, Band>()
  rows.read_each<Row>(text, (row, reader) => {
    invariant every _, band in bands { band.has_distinct_names() }

    line = reader.line
    position = Position { latitude: row.latitude, longitude: row.longitude }
    if tower is none { tower = position }
    if tower is some(first) and geo.offset(first, position).distance() > site_radius_meters {
      fail InvalidFile {
        message: "the tower is over {site_radius_meters} m from the first row's, on line {line}",
      }
    }

    ports = rows.optional_cell(reader, "ports")
    bands.get_or_insert(row.band, Band { name: row.band, sources: [] }).add(row, ports, line)
  })

  Plan {
    tower: tower else fail InvalidFile { message: "the plan lists no antennas" },
    bands: bands.values(),
  }
}

// `ports` has the names of the row's ports, separated by spaces.
fn Band.add(edit self, row: Row, ports: Str, line: Int) {
  claim if (old self).has_distinct_names() { @has_distinct_names() }

  if @sources.any(source => source.signal == row.signal) {
    fail InvalidFile { message: "band {@name} already has signal {row.signal}, on line {line}" }
  }

  if @sources.any(source => source.antenna == row.antenna) {
    fail InvalidFile { message: "band {@name} already has antenna {row.antenna}, on line {line}" }
  }

  if @sources.any(source => (source.port is none) != ports.is_empty()) {
    fail InvalidFile { message: "ports: band {@name} has them on only some rows, on line {line}" }
  }

  whole = Source {
    signal: row.signal,
    antenna: row.antenna,
    azimuth: bearing.nearest(row.azimuth),
    line,
  }

  if ports.is_empty() {
    @sources.push(whole)
    return
  }

  for word in ports.words() {
    invariant every earlier in @sources {
      earlier.port is not none
        and (earlier.signal == row.signal) == (earlier.antenna == row.antenna)
    }

    port = Name.of(word)
      else fail InvalidFile { message: "ports: can't contain control characters, on line {line}" }

    source = Source { ..whole, port }
    if @sources.any(earlier => earlier.name() == source.name()) {
      fail InvalidFile {
        message: "ports: band {@name} already has port {source.name()}, on line {line}",
      }
    }

    @sources.push(source)
  }
}
