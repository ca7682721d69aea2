// Decides whether a group of crossed cables is recommended, or else why it's held back.
part of swaps

// All that can stand against a swap. Several often do at once, and the crew reads only the first
// one's verdict, so the order of these rows is part of the program's answer.
table Objection       | verdict: Verdict {
  // What isn't a swap at all mustn't be mentioned as one, even to ask for readings.
  no_gain             | :no_match
  two_antennas_off    | :no_match

  // The rest compare directions with azimuths, which means little until both can be relied on.
  not_surveyed        | :needs_readings
  moves_sound_cable   | :no_match
  disputed_plan       | :disputed

  // Then come signs, in what was measured, that the exchanges wouldn't mend the tower.
  short_of_margin     | :short_of_margin
  leans_one_way       | :mount_turned
  half_repair         | :half_repair
  turned_onto_another | :ambiguous
  tie                 | :tied

  // The crew is sent to measure left-out ports only if none of those would still hold the swap.
  left_out_port       | :left_out_port
  left_out_ring       | :left_out_ring

  // These two are the broadest forms of `leans_one_way` and `tie`, and share their words. They
  // often apply beside a narrower reason that tells the crew more, so they only hold what nothing
  // else does.
  turn_explains_more  | :mount_turned
  trade_with_outsider | :tied
}

// `cables` is one group of the `best` arrangement, and `ties` are the search's tied antennas.
fn Evidence.verdict(self, cables: Arrangement, best: Arrangement, ties: [Int]) -> Verdict {
  require cables.source_at.size == @sources.size, best.source_at.size == @sources.size
  claim if result is :recommended { @justifies(cables) and @leaves_signals_whole(cables) }
  claim result is :no_match or @beats_plan(cables)
  claim result == @due_verdict(cables, best, ties)
  claim if result is :recommended and cables.is_part_of(best) { @has_no_trade(cables, best) }
  claim if result is :recommended and @is_explained_by_one_angle() { @leaves_none_off(best) }
  claim if @mends(cables) { result is not :no_match }

  proof is_a_match(self, cables, best, ties)
  if Objection.all.first_where(it => @raises(it, cables, best, ties)) is some(first) {
    return first.verdict
  }

  proof is_whole(self, cables)
  proof cannot_trade(self, cables, best)
  :recommended
}

fn Evidence.raises(
  self,
  objection: Objection,
  cables: Arrangement,
  best: Arrangement,
  ties: [Int],
) -> Bool {
  require cables.source_at.size == @sources.size, best.source_at.size == @sources.size

  crossed = cables.crossed()
  match objection {
    :no_gain => @gain(cables) <= 0
    :two_antennas_off => @leaves_two_antennas_off(cables)
    :not_surveyed => not cables.ports_touched(@owners()).all(at => @is_surveyed(at))
    :moves_sound_cable => not crossed.all(at => @is_off_antenna(at, at))
    :disputed_plan => crossed.any(at => @sources[at].is_disputed)
    :short_of_margin => @gain(cables) < @margin * crossed.size
    :leans_one_way => @leans_one_way(cables) and @one_turn_fits_tolerance()
    :half_repair => crossed.any(at => @is_split(cables, at))
    :turned_onto_another => crossed.any(at => @has_stray_along(at, best))
      or (@has_ports
        and cables.ports_touched(@owners())
          .any(at => @fits_only_elsewhere(cables.source_at[at], at)))
    :tie => crossed.any(at => ties.has(at) or @can_trade_with_crossed(at, best))
    :left_out_port => crossed.any(at => @sources[at].has_left_out_ports)
    :left_out_ring => crossed.any(at => @points_at_left_out_aim(cables.source_at[at], at))
    :turn_explains_more => @turn_explains_more(best)
    :trade_with_outsider => crossed.any(at => @can_trade_with_outsider(cables, at))
  }
}

// One of the antennas may have turned as well, but with two the swap explains too little.
fn Evidence.leaves_two_antennas_off(self, cables: Arrangement) -> Bool {
  require cables.source_at.size == @sources.size
  claim result == any one in 0..@sources.size {
    any other in 0..@sources.size {
      cables.is_crossed(one)
        and @is_off_antenna(cables.source_at[one], one)
        and cables.is_crossed(other)
        and @is_off_antenna(cables.source_at[other], other)
        and not @are_siblings(one, other)
    }
  }

  off = cables.crossed().filter(at => @is_off_antenna(cables.source_at[at], at))
  off.any(one => off.any(other => not @are_siblings(one, other)))
}

// True if the sources would miss their new antennas to one side, by more than their ± figures on
// average. A mount that has turned nearly a whole sector looks like that.
fn Evidence.leans_one_way(self, cables: Arrangement) -> Bool {
  require cables.source_at.size == @sources.size

  lean = cables.crossed().sum(antenna => @deviation(cables.source_at[antenna], antenna))
  lean.abs() > cables.crossed().sum(source => @uncertainty(source))
}

// How far clockwise of an antenna's azimuth a source points.
fn Evidence.deviation(self, source: Int, antenna: Int) -> Turn {
  aim = @sources[source].aim else return 0
  bearing.turn(@sources[antenna].azimuth, aim.bearing)
}

// True if turning every azimuth by one source's own angle would leave none of the band's sources
// off its azimuth.
fn Evidence.one_turn_fits_tolerance(self) -> Bool {
  claim result == any first in @sources {
    first.aim is some(seen) and @is_within_tolerance(bearing.turn(first.azimuth, seen.bearing))
  }

  @sources.any(first => @sources.all(other => other.is_turned_like(first, @tolerance)))
}

fn MeasuredSource.is_turned_like(self, other: MeasuredSource, tolerance: Degrees) -> Bool {
  other.aim is some(aim)
    and not is_off(@aim, rotated(@azimuth, bearing.turn(other.azimuth, aim.bearing)), tolerance)
}

// True if the ports that `cables` has on this connector's antenna point different ways, as its own
// signal's ports would after the repair. As with an antenna's bands, one has to be off its azimuth.
pub fn Evidence.is_split(self, cables: Arrangement, connector: Int) -> Bool {
  require cables.source_at.size == @sources.size, 0 <= connector < @sources.size
  claim result
    == (any at in 0..@sources.size {
      @are_siblings(at, connector)
        and @is_surveyed(cables.source_at[at])
        and @is_off_antenna(cables.source_at[at], at)
    } and not @are_together(cables, @sources[connector].owner))

  connectors = @siblings(connector)
  connectors.any(
    at => @is_surveyed(cables.source_at[at]) and @is_off_antenna(cables.source_at[at], at)
  )
    and connectors.any(
      one => connectors.any(other => @are_apart(cables.source_at[one], cables.source_at[other]))
    )
}

// True if a stray, which is a source that's off the antenna that `best` has it on, points along
// this one. Then two sources point the same way, and the readings can't show which is on a turned
// antenna.
fn Evidence.has_stray_along(self, antenna: Int, best: Arrangement) -> Bool {
  require 0 <= antenna < @sources.size, best.source_at.size == @sources.size
  claim result == any own, source in best.source_at {
    @is_off_antenna(source, own) and not @is_off_antenna(source, antenna)
  }

  for own, source in best.source_at {
    if @is_off_antenna(source, own) and not @is_off_antenna(source, antenna) { return true }
  }

  false
}

// True if a port is off the antenna that it's taken to be on, and points along another. Then the
// one has turned onto the other, and the readings can't show whether the repair would be whole.
fn Evidence.fits_only_elsewhere(self, port: Int, connector: Int) -> Bool {
  require 0 <= port < @sources.size, 0 <= connector < @sources.size
  claim never panics

  @is_off_antenna(port, connector)
    and @sources.any(other => not is_off(@sources[port].aim, other.azimuth, @tolerance))
}

// True if this antenna's source could trade places with a crossed one on another, and leave no more
// of them off their antennas. Then the readings can't show which cable is where.
fn Evidence.can_trade_with_crossed(self, antenna: Int, best: Arrangement) -> Bool {
  require 0 <= antenna < @sources.size, best.source_at.size == @sources.size
  claim never panics
  claim result == any other, source in best.source_at {
    not @are_siblings(other, antenna)
      and other != source
      and @trade_fits_as_well(best, antenna, other)
  }

  for other, source in best.source_at {
    if not @are_siblings(other, antenna)
        and other != source
        and @trade_fits_as_well(best, antenna, other) {
      return true
    }
  }

  false
}

// True if trading two antennas' sources would leave no more of them off their antennas.
fn Evidence.trade_fits_as_well(self, best: Arrangement, first: Size, second: Size) -> Bool {
  require best.source_at.size == @sources.size, first < @sources.size, second < @sources.size
  claim never panics

  (one, other) = (best.source_at[first], best.source_at[second])
  @misses(one, second) + @misses(other, first) <= @misses(one, first) + @misses(other, second)
}

fn Evidence.misses(self, source: Int, antenna: Int) -> Int {
  if @is_off_antenna(source, antenna) { 1 } else { 0 }
}

// True if a port is off the antenna that it's taken to be on, but not apart from where a signal
// with left-out ports was measured to point. It could then be on that signal's antenna, wherever
// that really points, in the place of one of those. This holds a swap.
fn Evidence.points_at_left_out_aim(self, port: Int, connector: Int) -> Bool {
  require 0 <= port < @sources.size, 0 <= connector < @sources.size
  claim never panics

  @is_off_antenna(port, connector)
    and List
      .filled_by(@sources.size, at => at)
      .any(at => @sources[at].has_left_out_ports and not @are_apart(port, at))
}

// True if a port is off the antenna that it's taken to be on, but not off the planned azimuth of a
// signal with left-out ports. It could then be crossed with one of those. This holds no swap, and
// only adds a warning where the report blames an antenna or its record.
pub fn Evidence.points_at_left_out_azimuth(self, port: Int, connector: Int) -> Bool {
  @is_off_antenna(port, connector)
    and @sources.any(
      other => other.has_left_out_ports
        and not is_off(@sources[port].aim, other.azimuth, @tolerance)
    )
}

// True if one angle explains all the band's sources, and all its swaps together don't.
fn Evidence.turn_explains_more(self, best: Arrangement) -> Bool {
  require best.source_at.size == @sources.size
  claim result == (@is_explained_by_one_angle() and not @leaves_none_off(best))

  List.filled_by(@sources.size, at => at).any(at => @is_off_antenna(best.source_at[at], at))
    and (@one_turn_fits_tolerance() or @one_turn_fits_figures())
}

// True if some angle is within every source's ± figure, as a turned mount's would be. With wide
// figures, it needn't be near any one source's.
fn Evidence.one_turn_fits_figures(self) -> Bool {
  claim result == any turn in -179..181 { @is_within_figures(turn) }

  for turn in -179..181 {
    if @sources.all(source => source.may_be_turned(turn)) { return true }
  }

  false
}

fn MeasuredSource.may_be_turned(self, turn: Turn) -> Bool {
  aim = @aim else return true
  separation(aim.bearing, rotated(@azimuth, turn)) <= aim.uncertainty
}

// True if this antenna's source could trade places with one outside the swap, on another antenna,
// and leave neither off its azimuth. The search doesn't try that if the other seems to be as
// planned. A left-out port has no direction, so it could trade with any.
fn Evidence.can_trade_with_outsider(self, cables: Arrangement, antenna: Int) -> Bool {
  require 0 <= antenna < @sources.size, cables.source_at.size == @sources.size
  claim never panics

  List.filled_by(@sources.size, at => at).any(other => {
    cables.source_at[other] == other
      and not @are_siblings(other, antenna)
      and not @is_off_antenna(cables.source_at[antenna], other)
      and (@sources[other].has_left_out_ports or not @is_off_antenna(other, antenna))
  })
}
