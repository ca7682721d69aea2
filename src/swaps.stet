// Tests a band's possible cable arrangements, and decides which swaps are worth a climb.
part swaps/search, swaps/holds, swaps/specs, proofs/swaps, proofs/north

import ./arrangement { Arrangement }
import ./assignment
import ./bearing { Bearing, Turn, rotated, separation }
import ./coverage { Coverage }
import ./pointing { Aim }

pub type Degrees = Int where 1 <= it <= 180, "must be from 1 to 180"

// One source of the plan, and what the readings show of it. `owner` is from `Band.owners`, so only
// the ports of one signal, and so of one antenna, have the same. `is_disputed` means that the plan
// gives the same antenna another azimuth on another band.
pub data MeasuredSource {
  owner: Size,
  azimuth: Bearing,
  aim: Aim?,
  is_disputed: Bool = false,
  has_left_out_ports: Bool = false,
}

pub data Evidence {
  sources: List<MeasuredSource>,
  coverage: Coverage,
  tolerance: Degrees,  // how far a source may point from its antenna's azimuth
  margin: Degrees,     // how much a swap has to gain, for each cable that it moves
  has_ports: Bool = false,
}

pub type Verdict =
  | recommended
  | needs_readings  // A source has no direction yet, or a direction isn't covered.
  | disputed        // The plan contradicts itself about one of the antennas.
  | short_of_margin
  | mount_turned   // Turning the whole tower explains the sources better.
  | half_repair    // It would leave a signal's ports pointing different ways.
  | ambiguous      // Another source could just as well be on one of the antennas.
  | tied           // Another arrangement fits as well.
  | left_out_port  // One of the signals has a left-out port, which could be on any antenna.
  | left_out_ring  // A port could be crossed with another signal's left-out port instead.
  | no_match       // The sources wouldn't point along these antennas, or the plan fits as well.

// A group of cables that seem to be crossed with each other.
pub data Crossing { cables: Arrangement, verdict: Verdict }

// True if the readings show that a source doesn't point along an azimuth.
pub fn is_off(aim: Aim?, azimuth: Bearing, tolerance: Degrees) -> Bool {
  claim result
    == (aim is some(seen)
      and separation(seen.bearing, azimuth) > tolerance
      and separation(seen.bearing, azimuth) > seen.uncertainty)

  aim is some(seen) and separation(seen.bearing, azimuth) > max(tolerance, seen.uncertainty)
}

// True if each of two estimates rules out the other's direction.
pub fn point_apart(a: Aim, b: Aim, tolerance: Degrees) -> Bool {
  claim result
    == (separation(a.bearing, b.bearing) > max(tolerance, max(a.uncertainty, b.uncertainty)))

  is_off(a, b.bearing, tolerance) and is_off(b, a.bearing, tolerance)
}

// Judges each group of crossed cables by itself, so a clear swap can't carry a doubtful one.
pub fn Evidence.crossings(self) -> List<Crossing> {
  claim @allows(result)
  claim @spares_a_turned_mount(result)
  claim @rules_out_trades(result)

  Search { best, ties } = @search()
  crossings =
    best.groups(@owners()).map(cables => Crossing { cables, verdict: @verdict(cables, best, ties) })
  proof spares_mount(self, best, crossings)
  proof has_no_trades(self, best, crossings)
  crossings
}

pub fn Evidence.owners(self) -> List<Size> { @sources.map(source => source.owner) }

// The angle between a source and an antenna. A source with no direction suits every antenna alike.
fn Evidence.error(self, source: Int, antenna: Int) -> Int {
  aim = @sources[source].aim else return 0
  separation(aim.bearing, @sources[antenna].azimuth)
}

fn Evidence.uncertainty(self, source: Int) -> Int { @sources[source].aim?.uncertainty else 0 }

fn Evidence.is_off_antenna(self, source: Int, antenna: Int) -> Bool {
  is_off(@sources[source].aim, @sources[antenna].azimuth, @tolerance)
}

// True of two ports of one signal, and so of two connectors of one antenna.
fn Evidence.are_siblings(self, one: Int, other: Int) -> Bool {
  @sources[one].owner == @sources[other].owner
}

// Returns all the ports of this one's signal, including itself.
pub fn Evidence.siblings(self, port: Int) -> List<Int> {
  List.filled_by(@sources.size, at => at).filter(at => @are_siblings(at, port))
}

fn Evidence.are_apart(self, one: Int, other: Int) -> Bool {
  @sources[one].aim is some(a) and @sources[other].aim is some(b) and point_apart(a, b, @tolerance)
}

// True if readings cover both where a source should point and where it does.
pub fn Evidence.is_surveyed(self, at: Int) -> Bool {
  source = @sources[at]
  source.aim is some(aim) and @coverage.covers(aim.bearing) and @coverage.covers(source.azimuth)
}

pub fn Evidence.is_shown_off_plan(self, source: Int) -> Bool {
  @is_surveyed(source) and @is_off_antenna(source, source)
}

// How many degrees better than the plan an arrangement explains the sources, in all.
pub fn Evidence.gain(self, cables: Arrangement) -> Int {
  require cables.source_at.size == @sources.size
  claim result
    == cables.crossed().sum(antenna => @degrees_closer(cables.source_at[antenna], antenna))

  cables.crossed().sum(antenna => {
    source = cables.source_at[antenna]
    @error(source, source) - @error(source, antenna)
  })
}
