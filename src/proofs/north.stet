// Proves that the swaps and their verdicts don't depend on where north is.
part of swaps

// The plan, the drive and the measured directions are the original ones, turned clockwise.
pub spec fn Evidence.is_turned(self, original: Evidence, degrees: Turn) -> Bool {
  @tolerance == original.tolerance
    and @margin == original.margin
    and @has_ports == original.has_ports
    and @coverage.is_turned(original.coverage, degrees)
    and @sources.size == original.sources.size
    and every at, source in @sources { source.is_turned(original.sources[at], degrees) }
}

spec fn MeasuredSource.is_turned(self, original: MeasuredSource, degrees: Turn) -> Bool {
  @azimuth == rotated(original.azimuth, degrees)
    and @owner == original.owner
    and @is_disputed == original.is_disputed
    and @has_left_out_ports == original.has_left_out_ports
    and if original.aim is some(was) {
      @aim is some(aim)
        and aim.bearing == rotated(was.bearing, degrees)
        and aim.uncertainty == was.uncertainty
    } else {
      @aim is none
    }
}

// Turning them all together, even through north, changes no swap or verdict.
pub proof fn north_is_not_special(a: Evidence, b: Evidence, degrees: Turn) {
  require b.is_turned(a, degrees)
  claim if a.crossings() returns original {
    if b.crossings() returns turned { turned == original }
  }

  same_search(a, b, degrees)
  prove every cables: Arrangement {
    every best: Arrangement {
      every ties: List<Int> {
        if cables.source_at.size == a.sources.size and best.source_at.size == a.sources.size {
          if a.verdict(cables, best, ties) returns was {
            if b.verdict(cables, best, ties) returns now { now == was }
          }
        }
      }
    }
  } by {
    same_verdict(a, b, degrees, cables, best, ties)
  }
}

proof fn same_angles(a: Evidence, b: Evidence, degrees: Turn) {
  require b.is_turned(a, degrees)
  claim every source in 0..a.sources.size {
    every antenna in 0..a.sources.size {
      b.error(source, antenna) == a.error(source, antenna)
        and b.is_off_antenna(source, antenna) == a.is_off_antenna(source, antenna)
    }
  }
}

proof fn same_coverage(a: Evidence, b: Evidence, degrees: Turn, at: Size) {
  require b.is_turned(a, degrees), at < a.sources.size
  claim b.is_surveyed(at) == a.is_surveyed(at)

  // Both the planned direction and the measured one are covered just as they were.
  coverage.north_is_not_special(a.coverage, b.coverage, degrees, a.sources[at].azimuth)
  if a.sources[at].aim is some(aim) {
    coverage.north_is_not_special(a.coverage, b.coverage, degrees, aim.bearing)
  }
}

proof fn same_deviation(a: Evidence, b: Evidence, degrees: Turn, source: Size, antenna: Size) {
  require b.is_turned(a, degrees), source < a.sources.size, antenna < a.sources.size
  claim b.deviation(source, antenna) == a.deviation(source, antenna)
}

proof fn same_mount(a: Evidence, b: Evidence, degrees: Turn, cables: Arrangement) {
  require b.is_turned(a, degrees), cables.source_at.size == a.sources.size
  claim if a.leans_one_way(cables) returns was {
    if b.leans_one_way(cables) returns now { now == was }
  }

  claim if a.one_turn_fits_tolerance() returns was {
    if b.one_turn_fits_tolerance() returns now { now == was }
  }

  prove every source in 0..a.sources.size {
    every antenna in 0..a.sources.size {
      b.deviation(source, antenna) == a.deviation(source, antenna)
    }
  } by {
    same_deviation(a, b, degrees, source, antenna)
  }

  prove every source in 0..a.sources.size { b.uncertainty(source) == a.uncertainty(source) }
  prove every first in 0..a.sources.size {
    every other in 0..a.sources.size {
      b.sources[other].is_turned_like(b.sources[first], b.tolerance)
        == a.sources[other].is_turned_like(a.sources[first], a.tolerance)
    }
  } by {
    same_deviation(a, b, degrees, first, first)
  }

  crossed = cables.crossed()
  prove crossed.sum(at => b.deviation(cables.source_at[at], at))
    == crossed.sum(at => a.deviation(cables.source_at[at], at))
  prove crossed.sum(at => b.uncertainty(at)) == crossed.sum(at => a.uncertainty(at))
}

proof fn same_search(a: Evidence, b: Evidence, degrees: Turn) {
  require b.is_turned(a, degrees)
  claim if a.search() returns original {
    if b.search() returns turned { turned == original }
  }

  prove range_list(0, a.sources.size).filter(at => b.is_in_doubt(at))
      == range_list(0, a.sources.size).filter(at => a.is_in_doubt(at)) by {
    filter_same(range_list(0, a.sources.size), at => b.is_in_doubt(at), at => a.is_in_doubt(at))
  }

  prove b.suspects() == a.suspects()
  prove every source in 0..a.sources.size {
    every antenna in 0..a.sources.size { b.cost(source, antenna) == a.cost(source, antenna) }
  }

  prove every suspects: List<Int> {
    if every at in suspects { 0 <= at < a.sources.size } { b.costs(suspects) == a.costs(suspects) }
  }
}

proof fn same_crossed_trades(a: Evidence, b: Evidence, degrees: Turn, best: Arrangement, at: Size) {
  require b.is_turned(a, degrees), best.source_at.size == a.sources.size, at < a.sources.size
  claim if a.can_trade_with_crossed(at, best) returns was {
    if b.can_trade_with_crossed(at, best) returns now { now == was }
  }

  same_angles(a, b, degrees)
}

proof fn same_ports(a: Evidence, b: Evidence, degrees: Turn, cables: Arrangement) {
  require b.is_turned(a, degrees), cables.source_at.size == a.sources.size
  claim if a.leaves_two_antennas_off(cables) returns was {
    if b.leaves_two_antennas_off(cables) returns now { now == was }
  }

  claim every port in 0..a.sources.size {
    every at in 0..a.sources.size {
      b.fits_only_elsewhere(port, at) == a.fits_only_elsewhere(port, at)
    }
  }

  same_angles(a, b, degrees)
}

proof fn same_split(a: Evidence, b: Evidence, degrees: Turn, cables: Arrangement, at: Size) {
  require b.is_turned(a, degrees), cables.source_at.size == a.sources.size, at < a.sources.size
  claim if a.is_split(cables, at) returns was {
    if b.is_split(cables, at) returns now { now == was }
  }

  same_angles(a, b, degrees)
  prove every port in 0..a.sources.size { b.is_surveyed(port) == a.is_surveyed(port) } by {
    same_coverage(a, b, degrees, port)
  }

  prove every one in 0..a.sources.size {
    every other in 0..a.sources.size { b.are_apart(one, other) == a.are_apart(one, other) }
  }

  prove b.are_together(cables, a.sources[at].owner) == a.are_together(cables, a.sources[at].owner)
}

proof fn same_left_out(a: Evidence, b: Evidence, degrees: Turn, port: Size, at: Size) {
  require b.is_turned(a, degrees), port < a.sources.size, at < a.sources.size
  claim b.points_at_left_out_aim(port, at) == a.points_at_left_out_aim(port, at)

  same_angles(a, b, degrees)
  prove every other in 0..a.sources.size { b.are_apart(port, other) == a.are_apart(port, other) }
}

proof fn same_outside_trades(
  a: Evidence,
  b: Evidence,
  degrees: Turn,
  cables: Arrangement,
  at: Size,
) {
  require b.is_turned(a, degrees), cables.source_at.size == a.sources.size, at < a.sources.size
  claim b.can_trade_with_outsider(cables, at) == a.can_trade_with_outsider(cables, at)

  same_angles(a, b, degrees)
}

proof fn same_one_angle(a: Evidence, b: Evidence, degrees: Turn, best: Arrangement) {
  require b.is_turned(a, degrees), best.source_at.size == a.sources.size
  claim if a.turn_explains_more(best) returns was {
    if b.turn_explains_more(best) returns now { now == was }
  }

  same_angles(a, b, degrees)
  same_mount(a, b, degrees, best)
  prove every turn in -179..181 { b.is_within_figures(turn) == a.is_within_figures(turn) } by {
    same_figures(a, b, degrees, turn)
  }
}

proof fn same_figures(a: Evidence, b: Evidence, degrees: Turn, turn: Turn) {
  require b.is_turned(a, degrees)
  claim b.is_within_figures(turn) == a.is_within_figures(turn)

  prove every at in 0..a.sources.size {
    b.sources[at].may_be_turned(turn) == a.sources[at].may_be_turned(turn)
  }
}

proof fn same_verdict(
  a: Evidence,
  b: Evidence,
  degrees: Turn,
  cables: Arrangement,
  best: Arrangement,
  ties: [Int],
) {
  require b.is_turned(a, degrees)
  claim if cables.source_at.size == a.sources.size and best.source_at.size == a.sources.size {
    if a.verdict(cables, best, ties) returns was {
      if b.verdict(cables, best, ties) returns now { now == was }
    }
  }

  same_angles(a, b, degrees)
  prove every at in 0..a.sources.size { b.is_surveyed(at) == a.is_surveyed(at) } by {
    same_coverage(a, b, degrees, at)
  }

  if cables.source_at.size != a.sources.size or best.source_at.size != a.sources.size { return }
  prove every at in 0..a.sources.size { b.has_stray_along(at, best) == a.has_stray_along(at, best) }
  prove every source in 0..a.sources.size {
    every antenna in 0..a.sources.size {
      b.degrees_closer(source, antenna) == a.degrees_closer(source, antenna)
    }
  }

  prove b.gain(cables) == a.gain(cables)
  same_mount(a, b, degrees, cables)
  prove every at in 0..a.sources.size {
    b.can_trade_with_crossed(at, best) == a.can_trade_with_crossed(at, best)
  } by {
    same_crossed_trades(a, b, degrees, best, at)
  }

  crossed = cables.crossed()
  prove b.owners() == a.owners()
  same_ports(a, b, degrees, cables)
  prove every at in 0..a.sources.size { b.is_split(cables, at) == a.is_split(cables, at) } by {
    same_split(a, b, degrees, cables, at)
  }

  prove crossed.any(at => b.sources[at].is_disputed) == crossed.any(at => a.sources[at].is_disputed)
  prove crossed.any(at => b.sources[at].has_left_out_ports)
    == crossed.any(at => a.sources[at].has_left_out_ports)
  prove every at in 0..a.sources.size {
    b.points_at_left_out_aim(cables.source_at[at], at)
      == a.points_at_left_out_aim(cables.source_at[at], at)
  } by {
    same_left_out(a, b, degrees, cables.source_at[at], at)
  }

  same_one_angle(a, b, degrees, best)
  prove every at in 0..a.sources.size {
    b.can_trade_with_outsider(cables, at) == a.can_trade_with_outsider(cables, at)
  } by {
    same_outside_trades(a, b, degrees, cables, at)
  }
}
