// Proves that no repair is left half done, and that none is recommended where a turned mount or a
// trade explains the sources.
part of swaps

proof fn is_measured(site: Evidence, cables: Arrangement) {
  require cables.source_at.size == site.sources.size
  require cables.ports_touched(site.owners()).all(at => site.is_surveyed(at))
  claim every at in 0..site.sources.size {
    if cables.is_crossed(at) { site.sources[at].aim is not none }
  }
}

proof fn is_whole(site: Evidence, cables: Arrangement) {
  require cables.source_at.size == site.sources.size
  require cables.ports_touched(site.owners()).all(at => site.is_surveyed(at))
  require not cables.crossed().any(at => site.is_split(cables, at))
  claim site.leaves_signals_whole(cables)

  prove every at in 0..site.sources.size {
    if cables.touches(site.owners(), at) { site.is_surveyed(at) }
  }

  // A port that's on another's connector is crossed itself, so it has been surveyed too.
  prove every at in 0..site.sources.size {
    if cables.touches(site.owners(), at) { site.is_surveyed(cables.source_at[at]) }
  } by {
    arrangement.has_one_antenna(cables, cables.source_at[at])
    prove cables.touches(site.owners(), cables.source_at[at])
  }
}

proof fn cannot_trade(site: Evidence, cables: Arrangement, best: Arrangement) {
  require cables.source_at.size == site.sources.size, best.source_at.size == site.sources.size
  require not cables.crossed().any(at => site.can_trade_with_crossed(at, best))
  require not cables.crossed().any(at => site.can_trade_with_outsider(cables, at))
  claim if cables.is_part_of(best) { site.has_no_trade(cables, best) }

  if not cables.is_part_of(best) { return }
  prove every here in 0..site.sources.size {
    if cables.is_crossed(here) {
      not site.can_trade_with_crossed(here, best) and not site.can_trade_with_outsider(cables, here)
    }
  }
}

// Such a swap brings every source closer that has a direction.
proof fn gains(site: Evidence, cables: Arrangement) {
  require cables.source_at.size == site.sources.size
  claim if site.mends(cables) { site.beats_plan(cables) }

  if not site.mends(cables) { return }
  crossed = range_list(0, cables.source_at.size).filter(antenna => cables.is_crossed(antenna))
  prove every at in crossed { cables.is_crossed(cables.source_at[at]) } by {
    arrangement.has_one_antenna(cables, cables.source_at[at])
  }

  prove every at in crossed { site.degrees_closer(cables.source_at[at], at) >= 0 }
  source = range_list(0, site.sources.size)
      .find_where(at => cables.is_crossed(at) and not site.points_along(at, at))
    else return
  arrangement.has_one_antenna(cables, source)
  prove any at in crossed { site.degrees_closer(cables.source_at[at], at) > 0 }
}

// So it's never dismissed as no match.
proof fn is_a_match(site: Evidence, cables: Arrangement, best: Arrangement, ties: [Int]) {
  require cables.source_at.size == site.sources.size, best.source_at.size == site.sources.size
  claim if site.mends(cables) { site.due_verdict(cables, best, ties) is not :no_match }

  gains(site, cables)
  if cables.ports_touched(site.owners()).all(at => site.is_surveyed(at)) {
    is_measured(site, cables)
  }
}

proof fn spares_mount(site: Evidence, best: Arrangement, crossings: [Crossing]) {
  require best.source_at.size == site.sources.size
  require every at in 0..site.sources.size {
    if best.is_crossed(at) {
      site.is_in_doubt(at) and crossings.any(it => it.cables.is_crossed(at))
    }
  }

  require every crossing in crossings {
    crossing.cables.is_part_of(best)
      and (if site.mends(crossing.cables) { crossing.verdict is not :no_match })
      and if crossing.verdict is :recommended and site.is_explained_by_one_angle() {
        site.leaves_none_off(best)
      }
  }

  claim site.spares_a_turned_mount(crossings)
}

proof fn has_no_trades(site: Evidence, best: Arrangement, crossings: [Crossing]) {
  require best.source_at.size == site.sources.size
  require every crossing in crossings {
    crossing.cables.is_part_of(best)
      and if crossing.verdict is :recommended { site.has_no_trade(crossing.cables, best) }
  }

  claim site.rules_out_trades(crossings)
}
