// The readings from the drive, gathered into locations at which signals can be compared.
import csv
import ./bearing { Bearing }
import ./geo { Latitude, Longitude, Offset, Position }
import ./plan { Band, Plan, Source }
import ./rows { InvalidFile, Name }

// Closer than this, a GPS error swings the bearing, and the beams pass overhead.
pub const min_distance_meters = 50

// Readings in one square of this size are one location, so a van that waits at a traffic light
// counts no more than one that drives past.
const square_meters = 20.0

// `strengths` has each of the band's sources in dBm, or none if it wasn't heard here.
pub data Location { bearing: Bearing, strengths: List<F64?> }

pub data BandSurvey {
  locations: List<Location>,
  // Signals that the plan doesn't list on this band. Most belong to neighboring towers.
  unlisted_signals: List<Text>,
  // Signals that were heard on a port that's left out.
  heard_left_out: List<Text> = [],
}

// What became of each row of the file.
pub data Counts {
  used: Int = 0,
  blank: Int = 0,
  too_near: Int = 0,
  too_far: Int = 0,
  unlisted: Int = 0,
  unlisted_port: Int = 0,  // Its port is blank, or isn't in the plan.
  left_out_port: Int = 0,  // Its port is in the plan, but --ports leaves it out.
}

// `bands` is in the plan's order.
pub data Survey { bands: List<BandSurvey>, counts: Counts }

type Dbm = F64 where -200.0 <= it <= 0.0, "must be from -200 to 0"

// A logger leaves cells blank while it has no GPS fix, can't hear the signal, or hears none at all.
data Row { latitude: Latitude?, longitude: Longitude?, band: Name?, signal: Name?, dbm: Dbm? }

Row is csv.Csv

pub fn parse(text: Str, plan: Plan, max_distance_meters: Int) -> Survey {
  var grids = plan.bands.map(_ => Grid {})
  var counts = Counts {}
  rows.read_each<Row>(text, (row, reader) => {
    (some(latitude), some(longitude), some(dbm)) = (row.latitude, row.longitude, row.dbm) else {
      counts.blank += 1
      return
    }

    line = reader.line
    band_name = row.band else fail InvalidFile { message: "band: can't be blank, on line {line}" }
    signal = row.signal else fail InvalidFile { message: "signal: can't be blank, on line {line}" }

    offset = geo.offset(plan.tower, Position { latitude, longitude })
    if offset.distance() < F64(min_distance_meters) {
      counts.too_near += 1
    } else if offset.distance() > F64(max_distance_meters) {
      counts.too_far += 1
    } else if plan.bands.find_where(band => band.name == band_name) is some(at) {
      match grids[at].add(plan.bands[at], signal, reader, offset, dbm) {
        :used => counts.used += 1
        :unlisted => counts.unlisted += 1
        :unlisted_port => counts.unlisted_port += 1
        :left_out_port => counts.left_out_port += 1
      }
    } else {
      counts.unlisted += 1
    }
  })

  Survey { bands: grids.map(grid => grid.survey()), counts }
}

// One band's readings so far.
type Grid {
  squares: Map<(Int, Int), Square> = Map(),
  unlisted_signals: Set<Text> = Set(),
  heard_left_out: Set<Text> = Set(),
}

type Square { east: Mean = Mean {}, north: Mean = Mean {}, strengths: List<Mean> }

type Fate = used | unlisted | unlisted_port | left_out_port

fn Grid.add(
  edit self,
  band: Band,
  signal: Str,
  reader: csv.Reader,
  offset: Offset,
  dbm: F64,
) -> Fate {
  // Only a reading of a source that's judged can change a location.
  claim (result is :used) == band.sources.any(source => is_source(source, signal, reader))
  claim result is :used or identical(@squares, old @squares)

  at = band.sources.find_where(source => is_source(source, signal, reader)) else {
    if band.left_out.any(source => is_source(source, signal, reader)) {
      @heard_left_out.add(signal)
      return :left_out_port
    }

    if band.sources.any(source => source.signal == signal) { return :unlisted_port }
    @unlisted_signals.add(signal)
    return :unlisted
  }

  edit square = @squares.get_or_insert_by(
    (square_index(offset.east), square_index(offset.north)),
    () => Square { strengths: List.filled(band.sources.size, Mean {}) },
  )

  square.east.add(offset.east)
  square.north.add(offset.north)
  square.strengths[at].add(dbm)
  :used
}

// True if the reading that `reader` is at is of this source.
fn is_source(source: Source, signal: Str, reader: csv.Reader) -> Bool {
  source.signal == signal
    and if source.port is some(port) { port == rows.optional_cell(reader, "port") } else { true }
}

fn square_index(meters: F64) -> Int {
  (meters / square_meters).floor().to_int() else panic("the Earth is small")
}

fn Grid.survey(self) -> BandSurvey {
  BandSurvey {
    locations: @squares.map((_, square) => square.location()),
    unlisted_signals: @unlisted_signals.keys().sorted(),
    heard_left_out: @heard_left_out.keys(),
  }
}

fn Square.location(self) -> Location {
  (some(east), some(north)) = (@east.value(), @north.value()) else panic("a square has a reading")
  Location {
    bearing: Offset { east, north }.bearing(),
    strengths: @strengths.map(mean => mean.value()),
  }
}

type Mean { total: F64 = 0.0, count: Int = 0 }

fn Mean.add(edit self, value: F64) {
  @total += value
  @count += 1
}

fn Mean.value(self) -> F64? {
  if @count == 0 { none } else { @total / F64(@count) }
}
