// Proves that a band's swaps don't contradict each other.
part of band_check

// Taken together, a band's swaps still put each signal on just one antenna.
pub proof fn is_found_once(checked: BandCheck, signal: Int, antenna: Int) {
  claim if checked.swaps_find(signal, antenna) {
    checked.swaps_move(signal) and every other in 0..checked.band.sources.size {
      if checked.swaps_find(signal, other) { other == antenna }
    }
  }

  first = checked.crossings.find_where(crossing => crossing.finds(signal, antenna)) else return
  arrangement.has_one_antenna(checked.crossings[first].cables, signal)
  prove every other in 0..checked.band.sources.size {
    if checked.swaps_find(signal, other) { other == antenna }
  } by {
    if checked.crossings.find_where(crossing => crossing.finds(signal, other)) is some(second) {
      arrangement.has_one_antenna(checked.crossings[second].cables, signal)
      counts_both(checked.crossings, signal, first, second)
    }
  }
}

proof fn counts_both(crossings: [Crossing], signal: Int, first: Int, second: Int) {
  require 0 <= first < crossings.size, 0 <= second < crossings.size
  require crossings[first].cables.is_crossed(signal), crossings[second].cables.is_crossed(signal)
  claim first == second or crossings.count(crossing => crossing.cables.is_crossed(signal)) >= 2

  if max(first, second) < crossings.size - 1 {
    counts_both(crossings[..crossings.size - 1], signal, first, second)
  }
}
