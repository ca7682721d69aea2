// The terms in which the claims about swaps are stated. They're kept apart from the code that they
// check, however alike they look, so that one slip can't change both.
part of swaps

// The swap is recommended, and has this source on this antenna, which isn't its own.
pub spec fn Crossing.finds(self, source: Int, antenna: Int) -> Bool {
  @verdict is :recommended and @cables.is_crossed(antenna) and @cables.source_at[antenna] == source
}

// No cable is in two crossings, a source that points as planned is in none, each swap that the crew
// hears of fits better than the plan, and each recommended one is justified.
pub spec fn Evidence.allows(self, crossings: [Crossing]) -> Bool {
  every crossing in crossings {
    crossing.cables.source_at.size == @sources.size
      and (crossing.verdict is :no_match or @beats_plan(crossing.cables))
      and if crossing.verdict is :recommended {
        @justifies(crossing.cables) and @leaves_signals_whole(crossing.cables)
      }
  }
    and @keeps_signals_together(crossings)
    and every at in 0..@sources.size {
      crossings.count(crossing => crossing.cables.is_crossed(at))
        <= if @is_in_doubt(at) { 1 } else { 0 }
    }
}

// If one angle explains all the sources, no swap is recommended unless the swaps explain them too.
pub spec fn Evidence.spares_a_turned_mount(self, crossings: [Crossing]) -> Bool {
  if @is_explained_by_one_angle() and crossings.any(crossing => crossing.verdict is :recommended) {
    every source in 0..@sources.size {
      @points_along(source, source) or any crossing in crossings {
        crossing.verdict is not :no_match and any antenna, carried in crossing.cables.source_at {
          carried == source and @points_along(source, antenna)
        }
      }
    }
  }
}

// The angle is within every ± figure, or else it's one source's own, and leaves none off.
spec fn Evidence.is_explained_by_one_angle(self) -> Bool {
  any turn in -179..181 { @is_within_figures(turn) } or any first in @sources {
    first.aim is some(seen) and @is_within_tolerance(bearing.turn(first.azimuth, seen.bearing))
  }
}

// Each source points within its ± figure of its azimuth, once that's turned.
spec fn Evidence.is_within_figures(self, turn: Turn) -> Bool {
  every source in @sources {
    if source.aim is some(aim) {
      separation(aim.bearing, rotated(source.azimuth, turn)) <= aim.uncertainty
    }
  }
}

// No source is off its azimuth, once that's turned.
spec fn Evidence.is_within_tolerance(self, turn: Turn) -> Bool {
  every source in @sources {
    if source.aim is some(aim) {
      separation(aim.bearing, rotated(source.azimuth, turn)) <= max(@tolerance, aim.uncertainty)
    }
  }
}

// No source of a recommended swap could trade places with one outside it, on another antenna, and
// leave neither off its azimuth. That's wherever the plan or another crossing has the other one.
pub spec fn Evidence.rules_out_trades(self, crossings: [Crossing]) -> Bool {
  every swap in crossings {
    every here, source in swap.cables.source_at {
      every there in 0..@sources.size {
        if swap.finds(source, here)
            and not swap.cables.is_crossed(there)
            and not @are_siblings(here, there)
            and @points_along(source, there) {
          not @points_along(there, here) and every crossing in crossings {
            not @points_along(crossing.cables.source_at[there], here)
          }
        }
      }
    }
  }
}

// The source wouldn't be off its azimuth on this antenna. One with no direction never is.
spec fn Evidence.points_along(self, source: Int, antenna: Int) -> Bool {
  @sources.get(source) is some(measured)
    and @sources.get(antenna) is some(other)
    and if measured.aim is some(aim) {
      separation(aim.bearing, other.azimuth) <= max(@tolerance, aim.uncertainty)
    }
}

// All of a signal's crossed ports are in one crossing.
spec fn Evidence.keeps_signals_together(self, crossings: [Crossing]) -> Bool {
  every one in crossings {
    every other in crossings {
      every a, first in @sources {
        every b, second in @sources {
          if first.owner == second.owner
              and one.cables.is_crossed(a)
              and other.cables.is_crossed(b) {
            one.cables.is_crossed(b)
          }
        }
      }
    }
  }
}

// Every port of the swap's signals has a covered direction. The ports that it has on each of its
// antennas show where that antenna's own will point afterward, and they point together.
spec fn Evidence.leaves_signals_whole(self, cables: Arrangement) -> Bool {
  cables.source_at.size == @sources.size and every crossed, moved in @sources {
    if cables.is_crossed(crossed) {
      every source in @sources {
        if source.owner == moved.owner {
          source.aim is some(aim)
            and @coverage.surrounds(source.azimuth)
            and @coverage.surrounds(aim.bearing)
        }
      } and (@are_on_azimuth(cables, moved.owner) or @are_together(cables, moved.owner))
    }
  }
}

spec fn Evidence.are_on_azimuth(self, cables: Arrangement, owner: Size) -> Bool {
  every at, connector in @sources {
    if connector.owner == owner and @aim_at(cables, at) is some(aim) {
      separation(aim.bearing, connector.azimuth) <= max(@tolerance, aim.uncertainty)
    }
  }
}

spec fn Evidence.are_together(self, cables: Arrangement, owner: Size) -> Bool {
  every one, first in @sources {
    every other, second in @sources {
      if first.owner == owner
          and second.owner == owner
          and @aim_at(cables, one) is some(a)
          and @aim_at(cables, other) is some(b) {
        separation(a.bearing, b.bearing) <= max(@tolerance, max(a.uncertainty, b.uncertainty))
      }
    }
  }
}

// The direction of the port that an arrangement has on a connector.
spec fn Evidence.aim_at(self, cables: Arrangement, connector: Int) -> Aim? {
  (try @sources.get(try cables.source_at.get(connector))).aim
}

// The source has no direction, or has one that's clearly not the planned one.
pub spec fn Evidence.is_in_doubt(self, source: Int) -> Bool {
  @sources.get(source) is some(measured)
    and if measured.aim is some(aim) {
      separation(aim.bearing, measured.azimuth) > max(@tolerance, aim.uncertainty)
    }
}

// What SPEC.md asks of a recommended swap, and that it never disturbs a sector that's working.
pub spec fn Evidence.justifies(self, cables: Arrangement) -> Bool {
  crossed = range_list(0, cables.source_at.size).filter(antenna => cables.is_crossed(antenna))
  cables.source_at.size == @sources.size
    and crossed.all(at => {
      source = @sources[at]
      source.aim is some(aim)
        and @coverage.surrounds(source.azimuth)
        and @coverage.surrounds(aim.bearing)
        and separation(aim.bearing, source.azimuth) > @tolerance
        and separation(aim.bearing, source.azimuth) > aim.uncertainty
        and not source.is_disputed
        and not source.has_left_out_ports
    })
    and crossed.sum(antenna => @degrees_closer(cables.source_at[antenna], antenna))
      >= @margin * crossed.size
}

spec fn Evidence.beats_plan(self, cables: Arrangement) -> Bool {
  crossed = range_list(0, cables.source_at.size).filter(antenna => cables.is_crossed(antenna))
  crossed.sum(antenna => @degrees_closer(cables.source_at[antenna], antenna)) > 0
}

// How much closer a source points to this antenna's azimuth than to its planned one.
spec fn Evidence.degrees_closer(self, source: Int, antenna: Int) -> Int {
  planned = @sources.get(source) else return 0
  proposed = @sources.get(antenna) else return 0
  aim = planned.aim else return 0
  separation(aim.bearing, planned.azimuth) - separation(aim.bearing, proposed.azimuth)
}

// The first reason to hold a swap back, if there is one. This fixes the order of the objections,
// and lets two verdicts be compared. It's `justifies` that says what a verdict has to mean.
spec fn Evidence.due_verdict(self, cables: Arrangement, best: Arrangement, ties: [Int]) -> Verdict {
  crossed = cables.crossed()
  if @gain(cables) <= 0 { return :no_match }
  if @leaves_two_antennas_off(cables) { return :no_match }
  ports = cables.ports_touched(@owners())
  if not ports.all(at => @is_surveyed(at)) { return :needs_readings }
  if not crossed.all(at => @is_off_antenna(at, at)) { return :no_match }
  if crossed.any(at => @sources[at].is_disputed) { return :disputed }
  if @gain(cables) < @margin * crossed.size { return :short_of_margin }
  if @leans_one_way(cables) and @one_turn_fits_tolerance() { return :mount_turned }
  if crossed.any(at => @is_split(cables, at)) { return :half_repair }
  if crossed.any(at => @has_stray_along(at, best)) { return :ambiguous }
  if @has_ports and ports.any(at => @fits_only_elsewhere(cables.source_at[at], at)) {
    return :ambiguous
  }

  if crossed.any(at => ties.has(at) or @can_trade_with_crossed(at, best)) { return :tied }
  if crossed.any(at => @sources[at].has_left_out_ports) { return :left_out_port }
  if crossed.any(at => @points_at_left_out_aim(cables.source_at[at], at)) { return :left_out_ring }
  if @turn_explains_more(best) { return :mount_turned }
  if crossed.any(at => @can_trade_with_outsider(cables, at)) { return :tied }
  :recommended
}

spec fn Evidence.leaves_none_off(self, cables: Arrangement) -> Bool {
  every antenna, source in cables.source_at { @points_along(source, antenna) }
}

// No crossed source could trade with one outside the swap, where the plan or `best` has that.
spec fn Evidence.has_no_trade(self, cables: Arrangement, best: Arrangement) -> Bool {
  every here, source in cables.source_at {
    every there, other in best.source_at {
      if cables.is_crossed(here)
          and not cables.is_crossed(there)
          and not @are_siblings(here, there)
          and @points_along(source, there) {
        not @points_along(there, here) and not @points_along(other, here)
      }
    }
  }
}

// The swap would put right a source that's off its azimuth, and leave none of its sources off.
spec fn Evidence.mends(self, cables: Arrangement) -> Bool {
  every antenna, source in cables.source_at {
    if cables.is_crossed(antenna) { @is_in_doubt(antenna) and @points_along(source, antenna) }
  }
    and any source in 0..@sources.size {
      cables.is_crossed(source) and not @points_along(source, source)
    }
}
