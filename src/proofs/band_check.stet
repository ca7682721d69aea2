// Proves that a band's swaps don't contradict each other.
part of band_check

// Taken together, a band's swaps still put each source on just one antenna.
pub proof fn is_found_once(checked: BandCheck, source: Int, antenna: Int) {
  claim if checked.swaps_find(source, antenna) {
    checked.swaps_move(source) and every other in 0..checked.band.sources.size {
      if checked.swaps_find(source, other) { other == antenna }
    }
  }

  first = checked.crossings.find_where(crossing => crossing.finds(source, antenna)) else return
  arrangement.has_one_antenna(checked.crossings[first].cables, source)
  prove every other in 0..checked.band.sources.size {
    if checked.swaps_find(source, other) { other == antenna }
  } by {
    if checked.crossings.find_where(crossing => crossing.finds(source, other)) is some(second) {
      arrangement.has_one_antenna(checked.crossings[second].cables, source)
      counts_both(checked.crossings, source, first, second)
    }
  }
}

proof fn counts_both(crossings: [Crossing], source: Int, first: Int, second: Int) {
  require 0 <= first < crossings.size, 0 <= second < crossings.size
  require crossings[first].cables.is_crossed(source), crossings[second].cables.is_crossed(source)
  claim first == second or crossings.count(crossing => crossing.cables.is_crossed(source)) >= 2

  if max(first, second) < crossings.size - 1 {
    counts_both(crossings[..crossings.size - 1], source, first, second)
  }
}
