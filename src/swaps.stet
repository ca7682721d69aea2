// Tests a band's possible cable arrangements, and decides which swaps are worth a climb.
part proofs/swaps

import ./arrangement { Arrangement }
import ./assignment
import ./bearing { Bearing, Turn, rotated, separation }
import ./coverage { Coverage }
import ./pointing { Aim }

pub type Degrees = Int where 1 <= it <= 180, "must be from 1 to 180"

// One source of the plan, and what the readings show of it. Only the ports of one signal,
// and so of one antenna, have the same `owner`. `is_disputed` means that the plan gives the same
// antenna another azimuth on another band.
// `rank` settles ties in the search, in place of the plan's order.
pub data MeasuredSource {
  owner: Size,
  rank: Size = 0,
  azimuth: Bearing,
  aim: Aim?,
  is_disputed: Bool = false,
  has_left_out_ports: Bool = false,
}

pub data Evidence {
  sources: List<MeasuredSource>,
  coverage: Coverage,
  tolerance: Degrees,  // how far a source may point from its antenna's azimuth
  margin: Degrees,     // how much a swap has to gain, for each cable that it moves
  has_ports: Bool = false,
}

pub type Verdict =
  | recommended
  | needs_readings  // A source has no direction yet, or a direction isn't covered.
  | disputed        // The plan contradicts itself about one of the antennas.
  | short_of_margin
  | mount_turned   // Turning the whole tower explains the sources better.
  | half_repair    // It would leave a signal's ports pointing different ways.
  | ambiguous      // Another source could just as well be on one of the antennas.
  | tied           // Another arrangement fits as well.
  | left_out_port  // One of the signals has a left-out port, which could be on any antenna.
  | left_out_ring  // A port could be crossed with another signal's left-out port instead.
  | no_match       // The sources wouldn't point along these antennas, or the plan fits as well.

// A group of cables that seem to be crossed with each other.
pub data Crossing { cables: Arrangement, verdict: Verdict }

// The swap is recommended, and has this source on this antenna, which isn't its own.
pub spec fn Crossing.finds(self, source: Int, antenna: Int) -> Bool {
  @verdict is :recommended and @cables.is_crossed(antenna) and @cables.source_at[antenna] == source
}

// True if the readings show that a source doesn't point along an azimuth.
pub fn is_off(aim: Aim?, azimuth: Bearing, tolerance: Degrees) -> Bool {
  claim result
    == (aim is some(seen)
      and separation(seen.bearing, azimuth) > tolerance
      and separation(seen.bearing, azimuth) > seen.uncertainty)

  aim is some(seen) and separation(seen.bearing, azimuth) > max(tolerance, seen.uncertainty)
}

// True if each of two estimates rules out the other's direction.
pub fn point_apart(a: Aim, b: Aim, tolerance: Degrees) -> Bool {
  claim result
    == (separation(a.bearing, b.bearing) > max(tolerance, max(a.uncertainty, b.uncertainty)))

  is_off(a, b.bearing, tolerance) and is_off(b, a.bearing, tolerance)
}

// Judges each group of crossed cables by itself, so a clear swap can't carry a doubtful one.
pub fn Evidence.crossings(self) -> List<Crossing> {
  claim @allows(result)
  claim @spares_a_turned_mount(result)
  claim @rules_out_trades(result)

  best = @best_arrangement()
  ties = @ties()
  crossings =
    best.groups(@owners()).map(cables => Crossing { cables, verdict: @verdict(cables, best, ties) })
  proof spares_mount(self, best, crossings)
  proof has_no_trades(self, best, crossings)
  crossings
}

pub fn Evidence.owners(self) -> List<Size> { @sources.map(source => source.owner) }

// Only sources that might not point as planned are tried on other antennas.
fn Evidence.best_arrangement(self) -> Arrangement {
  claim result.source_at.size == @sources.size
  claim every at in 0..@sources.size {
    if result.is_crossed(at) { @is_in_doubt(at) }
  }

  suspects = by_rank(@suspects(), @ranks())
  cheapest_arrangement(@sources.size, suspects, @costs(suspects))
}

// Returns the antennas on which the search could as well have put another source.
fn Evidence.ties(self) -> List<Int> {
  suspects = by_rank(@suspects(), @ranks())
  tied_antennas(suspects, @costs(suspects), @owners())
}

fn Evidence.suspects(self) -> List<Int> {
  claim result == range_list(0, @sources.size).filter(at => @is_in_doubt(at))

  List
    .filled_by(@sources.size, at => at)
    .filter(at => @sources[at].aim is none or @is_off_antenna(at, at))
}

fn Evidence.ranks(self) -> List<Size> { @sources.map(source => source.rank) }

fn by_rank(sources: [Int], ranks: [Size]) -> List<Int> {
  claim every at in result { sources.has(at) }

  sources.sorted_by(at => ranks[at])
}

fn Evidence.costs(self, suspects: [Int]) -> List<List<Int>> {
  require every at in suspects { 0 <= at < @sources.size }
  claim never panics

  suspects.map(source => suspects.map(antenna => @cost(source, antenna)))
}

// This sees no bearings, so it can't depend on where north is.
fn cheapest_arrangement(size: Size, suspects: [Int], costs: [List<Int>]) -> Arrangement {
  claim result.source_at.size == size
  claim every at in 0..size {
    if result.is_crossed(at) { suspects.has(at) }
  }

  var best = Arrangement.planned(size)
  for column, row in assignment.cheapest(costs) { best.connect(suspects[row], suspects[column]) }

  best
}

fn tied_antennas(suspects: [Int], costs: [List<Int>], owners: [Size]) -> List<Int> {
  assignment.tied_columns(costs, suspects.map(at => owners[at])).map(column => suspects[column])
}

// Prefers the explanation with the fewest faults. A turned antenna is one fault however far it has
// turned, so the error is capped, and each cable that's out of place costs a little. The cap is
// above any error that still fits, so an antenna that a source fits beats one that it's far from.
fn Evidence.cost(self, source: Int, antenna: Int) -> Int {
  cap = max(@tolerance, @uncertainty(source)) + 2 * @tolerance
  min(@error(source, antenna), cap) + if source == antenna { 0 } else { @tolerance.ceil_div(2) }
}

// The angle between a source and an antenna. A source with no direction suits every antenna alike.
fn Evidence.error(self, source: Int, antenna: Int) -> Int {
  aim = @sources[source].aim else return 0
  separation(aim.bearing, @sources[antenna].azimuth)
}

// How far clockwise of an antenna's azimuth a source points.
fn Evidence.deviation(self, source: Int, antenna: Int) -> Turn {
  aim = @sources[source].aim else return 0
  bearing.turn(@sources[antenna].azimuth, aim.bearing)
}

fn Evidence.uncertainty(self, source: Int) -> Int { @sources[source].aim?.uncertainty else 0 }

fn Evidence.is_off_antenna(self, source: Int, antenna: Int) -> Bool {
  is_off(@sources[source].aim, @sources[antenna].azimuth, @tolerance)
}

// `cables` is one group of the `best` arrangement.
fn Evidence.verdict(self, cables: Arrangement, best: Arrangement, ties: [Int]) -> Verdict {
  require cables.source_at.size == @sources.size, best.source_at.size == @sources.size
  claim if result is :recommended { @justifies(cables) and @leaves_signals_whole(cables) }
  claim result is :no_match or @beats_plan(cables)
  claim result == @due_verdict(cables, best, ties)
  claim if result is :recommended and cables.is_part_of(best) { @has_no_trade(cables, best) }
  claim if result is :recommended and @is_explained_by_one_angle() { @leaves_none_off(best) }
  claim if @mends(cables) { result is not :no_match }

  crossed = cables.crossed()
  proof gains(self, cables)
  if @gain(cables) <= 0 { return :no_match }

  // One of the antennas may have turned as well, but with two the swap explains too little.
  if @leaves_two_antennas_off(cables) { return :no_match }

  ports = cables.ports_touched(@owners())
  if not ports.all(at => @is_surveyed(at)) { return :needs_readings }
  proof is_measured(self, cables)
  if not crossed.all(at => @is_off_antenna(at, at)) { return :no_match }
  if crossed.any(at => @sources[at].is_disputed) { return :disputed }
  if @gain(cables) < @margin * crossed.size { return :short_of_margin }
  if @leans_one_way(cables) and @is_off_by_one_angle() { return :mount_turned }
  if crossed.any(at => @is_split(cables, at)) { return :half_repair }
  if crossed.any(antenna => @has_rival(antenna, best)) { return :ambiguous }
  if @has_ports and ports.any(at => @fits_only_elsewhere(cables.source_at[at], at)) {
    return :ambiguous
  }

  if crossed.any(antenna => ties.has(antenna) or @has_twin(antenna, best)) { return :tied }
  if crossed.any(at => @sources[at].has_left_out_ports) { return :left_out_port }
  if crossed.any(at => @could_displace_left_out(cables.source_at[at], at)) { return :left_out_ring }
  if @turn_explains_more(best) { return :mount_turned }
  if crossed.any(at => @could_be_in_a_ring(cables, at)) { return :tied }
  proof is_whole(self, cables)
  proof cannot_trade(self, cables, best)
  :recommended
}

fn Evidence.leaves_two_antennas_off(self, cables: Arrangement) -> Bool {
  require cables.source_at.size == @sources.size
  claim result == any one in 0..@sources.size {
    any other in 0..@sources.size {
      cables.is_crossed(one)
        and @is_off_antenna(cables.source_at[one], one)
        and cables.is_crossed(other)
        and @is_off_antenna(cables.source_at[other], other)
        and not @are_siblings(one, other)
    }
  }

  off = cables.crossed().filter(at => @is_off_antenna(cables.source_at[at], at))
  off.any(one => off.any(other => not @are_siblings(one, other)))
}

// True of two ports of one signal, and so of two connectors of one antenna.
fn Evidence.are_siblings(self, one: Int, other: Int) -> Bool {
  @sources[one].owner == @sources[other].owner
}

// True if the ports that `cables` has on this connector's antenna point different ways, as its own
// signal's ports would after the repair. As with an antenna's bands, one has to be off its azimuth.
pub fn Evidence.is_split(self, cables: Arrangement, connector: Int) -> Bool {
  require cables.source_at.size == @sources.size, 0 <= connector < @sources.size
  claim result
    == (any at in 0..@sources.size {
      @are_siblings(at, connector)
        and @is_surveyed(cables.source_at[at])
        and @is_off_antenna(cables.source_at[at], at)
    } and not @are_together(cables, @sources[connector].owner))

  connectors = @siblings(connector)
  connectors.any(
    at => @is_surveyed(cables.source_at[at]) and @is_off_antenna(cables.source_at[at], at)
  )
    and connectors.any(
      one => connectors.any(other => @are_apart(cables.source_at[one], cables.source_at[other]))
    )
}

// Returns all the ports of this one's signal, including itself.
pub fn Evidence.siblings(self, port: Int) -> List<Int> {
  List.filled_by(@sources.size, at => at).filter(at => @are_siblings(at, port))
}

fn Evidence.are_apart(self, one: Int, other: Int) -> Bool {
  @sources[one].aim is some(a) and @sources[other].aim is some(b) and point_apart(a, b, @tolerance)
}

// True if the sources would miss their new antennas to one side, by more than their ± figures on
// average. A mount that has turned nearly a whole sector looks like that.
fn Evidence.leans_one_way(self, cables: Arrangement) -> Bool {
  require cables.source_at.size == @sources.size

  lean = cables.crossed().sum(antenna => @deviation(cables.source_at[antenna], antenna))
  lean.abs() > cables.crossed().sum(source => @uncertainty(source))
}

// True if the angle by which one source is off its azimuth would explain all the band's sources.
fn Evidence.is_off_by_one_angle(self) -> Bool {
  claim result == any first in @sources {
    first.aim is some(seen) and @is_within_tolerance(bearing.turn(first.azimuth, seen.bearing))
  }

  @sources.any(first => @sources.all(other => other.is_turned_like(first, @tolerance)))
}

fn MeasuredSource.is_turned_like(self, other: MeasuredSource, tolerance: Degrees) -> Bool {
  other.aim is some(aim)
    and not is_off(@aim, rotated(@azimuth, bearing.turn(other.azimuth, aim.bearing)), tolerance)
}

// True if one angle explains all the band's sources, and all its swaps together don't.
fn Evidence.turn_explains_more(self, best: Arrangement) -> Bool {
  require best.source_at.size == @sources.size
  claim result == (@is_explained_by_one_angle() and not @leaves_none_off(best))

  List.filled_by(@sources.size, at => at).any(at => @is_off_antenna(best.source_at[at], at))
    and (@is_off_by_one_angle() or @is_within_one_angle())
}

// True if some angle is within every source's ± figure, as a turned mount's would be. With wide
// figures, it needn't be near any one source's.
fn Evidence.is_within_one_angle(self) -> Bool {
  claim result == any turn in -179..181 { @is_within_figures(turn) }

  for turn in -179..181 {
    if @sources.all(source => source.may_be_turned(turn)) { return true }
  }

  false
}

fn MeasuredSource.may_be_turned(self, turn: Turn) -> Bool {
  aim = @aim else return true
  separation(aim.bearing, rotated(@azimuth, turn)) <= aim.uncertainty
}

// True if a source that found no antenna of its own points along this one. Then two sources point
// the same way, and the readings can't show which of them is on a turned antenna.
fn Evidence.has_rival(self, antenna: Int, best: Arrangement) -> Bool {
  require 0 <= antenna < @sources.size, best.source_at.size == @sources.size
  claim result == any own, source in best.source_at {
    @is_off_antenna(source, own) and not @is_off_antenna(source, antenna)
  }

  for own, source in best.source_at {
    if @is_off_antenna(source, own) and not @is_off_antenna(source, antenna) { return true }
  }

  false
}

// True if a port is off the antenna that it's taken to be on, and points along another. Then the
// one has turned onto the other, and the readings can't show whether the repair would be whole.
fn Evidence.fits_only_elsewhere(self, port: Int, connector: Int) -> Bool {
  require 0 <= port < @sources.size, 0 <= connector < @sources.size
  claim never panics

  @is_off_antenna(port, connector)
    and @sources.any(other => not is_off(@sources[port].aim, other.azimuth, @tolerance))
}

// True if a port is off the antenna that it's taken to be on, and may point as a signal with
// left-out ports does. It could then be on that signal's antenna, in the place of one of those.
fn Evidence.could_displace_left_out(self, port: Int, connector: Int) -> Bool {
  require 0 <= port < @sources.size, 0 <= connector < @sources.size
  claim never panics

  @is_off_antenna(port, connector)
    and List
      .filled_by(@sources.size, at => at)
      .any(at => @sources[at].has_left_out_ports and not @are_apart(port, at))
}

// True if a port is off this connector's antenna, but not off that of a signal with left-out ports.
// It could then be crossed with one of those.
pub fn Evidence.points_at_left_out(self, port: Int, connector: Int) -> Bool {
  @is_off_antenna(port, connector)
    and @sources.any(
      other => other.has_left_out_ports
        and not is_off(@sources[port].aim, other.azimuth, @tolerance)
    )
}

// True if this antenna's source could trade places with a crossed one on another, and leave no more
// of them off their antennas. Then the readings can't show which cable is where.
fn Evidence.has_twin(self, antenna: Int, best: Arrangement) -> Bool {
  require 0 <= antenna < @sources.size, best.source_at.size == @sources.size
  claim never panics
  claim result == any other, source in best.source_at {
    not @are_siblings(other, antenna) and other != source and @could_trade(best, antenna, other)
  }

  for other, source in best.source_at {
    if not @are_siblings(other, antenna)
        and other != source
        and @could_trade(best, antenna, other) {
      return true
    }
  }

  false
}

fn Evidence.could_trade(self, best: Arrangement, first: Size, second: Size) -> Bool {
  require best.source_at.size == @sources.size, first < @sources.size, second < @sources.size
  claim never panics

  (one, other) = (best.source_at[first], best.source_at[second])
  @misses(one, second) + @misses(other, first) <= @misses(one, first) + @misses(other, second)
}

// True if this antenna's source could trade places with one outside the swap, on another antenna,
// and leave neither off its azimuth. The search doesn't try that if the other seems to be as
// planned. A left-out port has no direction, so it could trade with any.
fn Evidence.could_be_in_a_ring(self, cables: Arrangement, antenna: Int) -> Bool {
  require 0 <= antenna < @sources.size, cables.source_at.size == @sources.size
  claim never panics

  List.filled_by(@sources.size, at => at).any(other => {
    cables.source_at[other] == other
      and not @are_siblings(other, antenna)
      and not @is_off_antenna(cables.source_at[antenna], other)
      and (@sources[other].has_left_out_ports or not @is_off_antenna(other, antenna))
  })
}

fn Evidence.misses(self, source: Int, antenna: Int) -> Int {
  if @is_off_antenna(source, antenna) { 1 } else { 0 }
}

// True if readings cover both where a source should point and where it does.
pub fn Evidence.is_surveyed(self, at: Int) -> Bool {
  source = @sources[at]
  source.aim is some(aim) and @coverage.covers(aim.bearing) and @coverage.covers(source.azimuth)
}

pub fn Evidence.is_shown_off_plan(self, source: Int) -> Bool {
  @is_surveyed(source) and @is_off_antenna(source, source)
}

// How many degrees better than the plan an arrangement explains the sources, in all.
pub fn Evidence.gain(self, cables: Arrangement) -> Int {
  require cables.source_at.size == @sources.size
  claim result
    == cables.crossed().sum(antenna => @degrees_closer(cables.source_at[antenna], antenna))

  cables.crossed().sum(antenna => {
    source = cables.source_at[antenna]
    @error(source, source) - @error(source, antenna)
  })
}

// No cable is in two crossings, a source that points as planned is in none, each swap that the crew
// hears of fits better than the plan, and each recommended one is justified.
pub spec fn Evidence.allows(self, crossings: [Crossing]) -> Bool {
  every crossing in crossings {
    crossing.cables.source_at.size == @sources.size
      and (crossing.verdict is :no_match or @beats_plan(crossing.cables))
      and if crossing.verdict is :recommended {
        @justifies(crossing.cables) and @leaves_signals_whole(crossing.cables)
      }
  }
    and @keeps_signals_together(crossings)
    and every at in 0..@sources.size {
      crossings.count(crossing => crossing.cables.is_crossed(at))
        <= if @is_in_doubt(at) { 1 } else { 0 }
    }
}

// If one angle explains all the sources, no swap is recommended unless the swaps explain them too.
pub spec fn Evidence.spares_a_turned_mount(self, crossings: [Crossing]) -> Bool {
  if @is_explained_by_one_angle() and crossings.any(crossing => crossing.verdict is :recommended) {
    every source in 0..@sources.size {
      @points_along(source, source) or any crossing in crossings {
        crossing.verdict is not :no_match and any antenna, carried in crossing.cables.source_at {
          carried == source and @points_along(source, antenna)
        }
      }
    }
  }
}

// The angle is within every ± figure, or else it's one source's own, and leaves none off.
spec fn Evidence.is_explained_by_one_angle(self) -> Bool {
  any turn in -179..181 { @is_within_figures(turn) } or any first in @sources {
    first.aim is some(seen) and @is_within_tolerance(bearing.turn(first.azimuth, seen.bearing))
  }
}

// Each source points within its ± figure of its azimuth, once that's turned.
spec fn Evidence.is_within_figures(self, turn: Turn) -> Bool {
  every source in @sources {
    if source.aim is some(aim) {
      separation(aim.bearing, rotated(source.azimuth, turn)) <= aim.uncertainty
    }
  }
}

// No source is off its azimuth, once that's turned.
spec fn Evidence.is_within_tolerance(self, turn: Turn) -> Bool {
  every source in @sources {
    if source.aim is some(aim) {
      separation(aim.bearing, rotated(source.azimuth, turn)) <= max(@tolerance, aim.uncertainty)
    }
  }
}

// No source of a recommended swap could trade places with one outside it, on another antenna, and
// leave neither off its azimuth. That's wherever the plan or another crossing has the other one.
pub spec fn Evidence.rules_out_trades(self, crossings: [Crossing]) -> Bool {
  every swap in crossings {
    every here, source in swap.cables.source_at {
      every there in 0..@sources.size {
        if swap.finds(source, here)
            and not swap.cables.is_crossed(there)
            and not @are_siblings(here, there)
            and @points_along(source, there) {
          not @points_along(there, here) and every crossing in crossings {
            not @points_along(crossing.cables.source_at[there], here)
          }
        }
      }
    }
  }
}

// The source wouldn't be off its azimuth on this antenna. One with no direction never is.
spec fn Evidence.points_along(self, source: Int, antenna: Int) -> Bool {
  @sources.get(source) is some(measured)
    and @sources.get(antenna) is some(other)
    and if measured.aim is some(aim) {
      separation(aim.bearing, other.azimuth) <= max(@tolerance, aim.uncertainty)
    }
}

// All of a signal's crossed ports are in one crossing.
spec fn Evidence.keeps_signals_together(self, crossings: [Crossing]) -> Bool {
  every one in crossings {
    every other in crossings {
      every a, first in @sources {
        every b, second in @sources {
          if first.owner == second.owner
              and one.cables.is_crossed(a)
              and other.cables.is_crossed(b) {
            one.cables.is_crossed(b)
          }
        }
      }
    }
  }
}

// Every port of the swap's signals has a covered direction. The ports that it has on each of its
// antennas show where that antenna's own will point afterward, and they point together.
spec fn Evidence.leaves_signals_whole(self, cables: Arrangement) -> Bool {
  cables.source_at.size == @sources.size and every crossed, moved in @sources {
    if cables.is_crossed(crossed) {
      every source in @sources {
        if source.owner == moved.owner {
          source.aim is some(aim)
            and @coverage.surrounds(source.azimuth)
            and @coverage.surrounds(aim.bearing)
        }
      } and (@are_on_azimuth(cables, moved.owner) or @are_together(cables, moved.owner))
    }
  }
}

spec fn Evidence.are_on_azimuth(self, cables: Arrangement, owner: Size) -> Bool {
  every at, connector in @sources {
    if connector.owner == owner and @aim_at(cables, at) is some(aim) {
      separation(aim.bearing, connector.azimuth) <= max(@tolerance, aim.uncertainty)
    }
  }
}

spec fn Evidence.are_together(self, cables: Arrangement, owner: Size) -> Bool {
  every one, first in @sources {
    every other, second in @sources {
      if first.owner == owner
          and second.owner == owner
          and @aim_at(cables, one) is some(a)
          and @aim_at(cables, other) is some(b) {
        separation(a.bearing, b.bearing) <= max(@tolerance, max(a.uncertainty, b.uncertainty))
      }
    }
  }
}

// The direction of the port that an arrangement has on a connector.
spec fn Evidence.aim_at(self, cables: Arrangement, connector: Int) -> Aim? {
  (try @sources.get(try cables.source_at.get(connector))).aim
}

// The source has no direction, or has one that's clearly not the planned one.
pub spec fn Evidence.is_in_doubt(self, source: Int) -> Bool {
  @sources.get(source) is some(measured)
    and if measured.aim is some(aim) {
      separation(aim.bearing, measured.azimuth) > max(@tolerance, aim.uncertainty)
    }
}

// What SPEC.md asks of a recommended swap, and that it never disturbs a sector that's working.
pub spec fn Evidence.justifies(self, cables: Arrangement) -> Bool {
  crossed = range_list(0, cables.source_at.size).filter(antenna => cables.is_crossed(antenna))
  cables.source_at.size == @sources.size
    and crossed.all(at => {
      source = @sources[at]
      source.aim is some(aim)
        and @coverage.surrounds(source.azimuth)
        and @coverage.surrounds(aim.bearing)
        and separation(aim.bearing, source.azimuth) > @tolerance
        and separation(aim.bearing, source.azimuth) > aim.uncertainty
        and not source.is_disputed
        and not source.has_left_out_ports
    })
    and crossed.sum(antenna => @degrees_closer(cables.source_at[antenna], antenna))
      >= @margin * crossed.size
}

spec fn Evidence.beats_plan(self, cables: Arrangement) -> Bool {
  crossed = range_list(0, cables.source_at.size).filter(antenna => cables.is_crossed(antenna))
  crossed.sum(antenna => @degrees_closer(cables.source_at[antenna], antenna)) > 0
}

// How much closer a source points to this antenna's azimuth than to its planned one.
spec fn Evidence.degrees_closer(self, source: Int, antenna: Int) -> Int {
  planned = @sources.get(source) else return 0
  proposed = @sources.get(antenna) else return 0
  aim = planned.aim else return 0
  separation(aim.bearing, planned.azimuth) - separation(aim.bearing, proposed.azimuth)
}
