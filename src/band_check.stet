// Works out what has become of each source on one band.
part proofs/band_check

import ./arrangement { Arrangement }
import ./bearing { Bearing, separation }
import ./coverage { Arc, Coverage, Needed }
import ./plan { Band, Plan }
import ./pointing { Aim, Estimate }
import ./survey { BandSurvey }
import ./swaps { Crossing, Degrees, Evidence, MeasuredSource }

pub data Rules { tolerance: Degrees = 20, margin: Degrees = 30, locations: Needed = 5 }

pub type BandCheck {
  pub readonly band: Band,
  pub readonly estimates: List<Estimate>,
  pub readonly unlisted_signals: List<Text>,
  heard_left_out: List<Text>,
  pub readonly evidence: Evidence,
  pub readonly crossings: List<Crossing>,
}
  claim @estimates.size == @band.sources.size and @evidence.sources.size == @band.sources.size

  // What's judged is what the report shows as planned and as measured.
  claim every at, source in @evidence.sources {
    source.azimuth == @band.sources[at].azimuth
      and if @estimates[at] is :toward(aim) { source.aim == aim } else { source.aim is none }
  }

  // Ports are judged to share an antenna just when the plan gives them one signal.
  claim every a, first in @evidence.sources {
    every b, second in @evidence.sources {
      (first.owner == second.owner) == (@band.sources[a].signal == @band.sources[b].signal)
    }
  }

  claim @evidence.allows(@crossings)
  claim @evidence.spares_a_turned_mount(@crossings)
  claim @evidence.rules_out_trades(@crossings)

  // No recommended swap moves a port of a signal that has a left-out one.
  claim every crossing in @crossings {
    every at, source in @band.sources {
      if crossing.verdict is :recommended and crossing.cables.is_crossed(at) {
        every port in @band.left_out { port.signal != source.signal }
      }
    }
  }

pub type Status =
  | as_planned
  | crossed        // It's part of a recommended swap.
  | maybe_crossed  // It's part of a swap that can't be recommended yet.
  | misdirected    // It points off its antenna's azimuth, and no swap explains that.
  | missing        // It wasn't heard, though the crew drove through its sector.
  | unconfirmed

pub fn check(plan: Plan, band: Band, survey: BandSurvey, rules: Rules) -> BandCheck {
  claim result.is_drawn_from(plan, band, survey, rules)
  claim result.estimates == estimates_for(band, survey)

  judge(plan, band, survey, rules, estimates_for(band, survey))
}

pub fn estimates_for(band: Band, survey: BandSurvey) -> List<Estimate> {
  claim result.size == band.sources.size
  claim band.has_one_signal()
    or result == pointing.estimate(survey.locations, band.name_order(), band.has_ports())
  claim if band.has_one_signal() {
    every estimate in result { estimate is not :toward(_) }
  }

  estimates = pointing.estimate(survey.locations, band.name_order(), band.has_ports())
  if not band.has_one_signal() { return estimates }

  // A band with one signal can't be measured, however its ports differ from each other.
  estimates.map(estimate => if estimate is :silent { Estimate.silent } else { Estimate.unclear })
}

// All that follows from the sources' estimated directions.
pub fn judge(
  plan: Plan,
  band: Band,
  survey: BandSurvey,
  rules: Rules,
  take estimates: List<Estimate>,
) -> BandCheck {
  require estimates.size == band.sources.size
  claim result.is_drawn_from(plan, band, survey, rules) and result.estimates == old estimates

  owners = band.owners()
  sources = List.filled_by(band.sources.size, at => MeasuredSource {
    owner: owners[at],
    azimuth: band.sources[at].azimuth,
    aim: if estimates[at] is :toward(aim) { some(aim) } else { none },
    is_disputed: plan.disagrees_about(band.sources[at].antenna, rules.tolerance),
    has_left_out_ports: band.left_out.any(port => port.signal == band.sources[at].signal),
  })

  evidence = Evidence {
    sources,
    coverage: Coverage {
      locations: survey.locations.map(location => location.bearing),
      needed: rules.locations,
    },
    tolerance: rules.tolerance,
    margin: rules.margin,
    has_ports: band.has_ports(),
  }

  crossings = evidence.crossings()
  BandCheck {
    band,
    estimates,
    unlisted_signals: survey.unlisted_signals,
    heard_left_out: survey.heard_left_out,
    evidence,
    crossings,
  }
}

// The evidence is this band's own, and is judged by these rules.
pub spec fn BandCheck.is_drawn_from(
  self,
  plan: Plan,
  band: Band,
  survey: BandSurvey,
  rules: Rules,
) -> Bool {
  @band == band
    and @evidence.margin == rules.margin
    and @evidence.tolerance == rules.tolerance
    and @evidence.has_ports == band.has_ports()
    and @evidence.coverage.needed == rules.locations
    and @evidence.coverage.locations == survey.locations.map(location => location.bearing)
    and @evidence.sources.size == band.sources.size
    and every at, source in @evidence.sources {
      source.azimuth == band.sources[at].azimuth
        and source.is_disputed == plan.is_contradictory(band.sources[at].antenna, rules.tolerance)
    }
}

pub fn BandCheck.status(self, source: Int) -> Status {
  require 0 <= source < @band.sources.size
  claim (result is :as_planned) == @is_confirmed(source)
  claim (result is :missing) == @is_absent(source)
  claim (result is :crossed) == @swaps_move(source)
  claim if result is :crossed | :misdirected { @is_astray(source) }
  claim if @is_astray(source) { result is :crossed | :maybe_crossed | :misdirected }

  measured = @evidence.sources[source]
  if @estimates[source] is :silent and @evidence.coverage.covers(measured.azimuth) {
    return :missing
  }

  if @crossing_of(source) is some(crossing) {
    match crossing.verdict {
      :recommended => return :crossed
      :needs_readings | :disputed | :short_of_margin | :mount_turned | :half_repair | :ambiguous
        | :tied | :left_out_port | :left_out_ring => return :maybe_crossed
      :no_match => {}
    }
  }

  aim = measured.aim else return :unconfirmed
  if not @evidence.is_surveyed(source) { return :unconfirmed }
  if separation(aim.bearing, measured.azimuth) <= @evidence.tolerance { return :as_planned }
  if swaps.is_off(aim, measured.azimuth, @evidence.tolerance) { :misdirected } else { :unconfirmed }
}

// The source was seen to point as planned, from all round its sector.
pub spec fn BandCheck.is_confirmed(self, source: Int) -> Bool {
  @evidence.sources.get(source) is some(measured)
    and measured.aim is some(aim)
    and separation(aim.bearing, measured.azimuth) <= @evidence.tolerance
    and @evidence.coverage.surrounds(measured.azimuth)
    and @evidence.coverage.surrounds(aim.bearing)
}

// The source was seen to point clearly off its azimuth, from all round both directions.
pub spec fn BandCheck.is_astray(self, source: Int) -> Bool {
  @evidence.sources.get(source) is some(measured)
    and measured.aim is some(aim)
    and separation(aim.bearing, measured.azimuth) > max(@evidence.tolerance, aim.uncertainty)
    and @evidence.coverage.surrounds(measured.azimuth)
    and @evidence.coverage.surrounds(aim.bearing)
}

// The source was never heard, though the crew drove all round its sector.
pub spec fn BandCheck.is_absent(self, source: Int) -> Bool {
  @estimates.get(source) is some(:silent)
    and @band.sources.get(source) is some(planned)
    and @evidence.coverage.surrounds(planned.azimuth)
}

// A recommended swap moves this source.
pub spec fn BandCheck.swaps_move(self, source: Int) -> Bool {
  @crossings.any(
    crossing => crossing.verdict is :recommended and crossing.cables.is_crossed(source)
  )
}

// A recommended swap has this source on this antenna.
pub spec fn BandCheck.swaps_find(self, source: Int, antenna: Int) -> Bool {
  @crossings.any(crossing => crossing.finds(source, antenna))
}

fn BandCheck.crossing_of(self, source: Int) -> read Crossing? {
  @crossings.first_where(crossing => crossing.cables.source_at[source] != source)
}

// Returns the source that an antenna carries, or none if the readings leave that open.
pub fn BandCheck.source_at(self, antenna: Int) -> Int? {
  claim every source in 0..@band.sources.size {
    if source != antenna { (result == source) == @swaps_find(source, antenna) }
  }

  claim if result == antenna { not @swaps_move(antenna) }

  match @status(antenna) {
    :as_planned | :misdirected => antenna
    :crossed => (try @crossing_of(antenna)).cables.source_at[antenna]
    :maybe_crossed | :missing | :unconfirmed => none
  }
}

// Returns the antenna that a source is on, or none if the readings leave that open.
pub fn BandCheck.antenna_of(self, source: Int) -> Int? {
  require 0 <= source < @band.sources.size
  claim every antenna in 0..@band.sources.size {
    if @swaps_find(source, antenna) { result == antenna }
  }

  prove every antenna in 0..@band.sources.size {
    if @swaps_find(source, antenna) {
      antenna != source and @swaps_move(source) and every other in 0..@band.sources.size {
        if @swaps_find(source, other) { other == antenna }
      }
    }
  } by {
    is_found_once(self, source, antenna)
  }

  @numbers().first_where(antenna => @source_at(antenna) == source)
}

// Returns the recommended or held group that has one of this signal's ports.
fn BandCheck.group_with(self, port: Int) -> read Crossing? {
  @crossings.first_where(crossing => {
    crossing.verdict is not :no_match and crossing.cables.touches(@evidence.owners(), port)
  })
}

// True if the ports that seem to be on this connector's antenna point different ways. Then they
// can't all be on it, and they show nothing about where it points.
pub fn BandCheck.is_split(self, connector: Int) -> Bool {
  group = @group_with(connector)
    else return @evidence.is_split(Arrangement.planned(@band.sources.size), connector)
  @evidence.is_split(group.cables, connector)
}

// True if this signal's ports point different ways, and no group explains that.
pub fn BandCheck.needs_tracing(self, port: Int) -> Bool {
  // That alone makes the tower faulty.
  claim if result {
    any at in 0..@band.sources.size { @is_astray(at) }
  }

  @group_with(port) is none and @is_split(port)
}

// True if this port is missing, though another of its signal's was heard, even a left-out one.
pub fn BandCheck.is_dead_port(self, port: Int) -> Bool {
  @status(port) is :missing
    and (@evidence.siblings(port).any(at => @estimates[at] is not :silent)
      or @heard_left_out.has(@band.sources[port].signal))
}

// True if every row of the band's table is as planned.
pub fn BandCheck.is_all_as_planned(self) -> Bool {
  @numbers().all(source => @status(source) is :as_planned)
}

// Returns the sources that are missing, though not a port whose signal was heard on another.
pub fn BandCheck.missing_sources(self) -> List<Int> {
  @numbers().filter(source => @status(source) is :missing and not @is_dead_port(source))
}

// Returns the sources that were heard, but not clearly enough to judge.
pub fn BandCheck.vague_sources(self) -> List<Int> {
  @numbers().filter(source => @estimates[source] is :unclear or @status(source) is :unconfirmed)
}

fn BandCheck.numbers(self) -> List<Int> { List.filled_by(@band.sources.size, at => at) }

// Returns where the crew has to drive to cover each planned direction, and each measured one.
pub fn BandCheck.gaps(self) -> List<Arc> {
  claim every degree in 0..360 {
    result.any(gap => gap.has(degree)) == @evidence.sources.any(source => {
      @evidence.coverage.lacks(source.azimuth, degree)
        or (source.aim is some(aim) and @evidence.coverage.lacks(aim.bearing, degree))
    })
  }

  planned = @evidence.sources.map(source => source.azimuth)
  measured = @evidence.sources.filter_map(source => source.aim?.bearing)
  @evidence.coverage.gaps(planned + measured)
}
