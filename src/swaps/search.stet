// Searches for the arrangement of a band's cables that explains the measured directions best.
part of swaps

// Only sources that might not point as planned are tried on other antennas.
fn Evidence.best_arrangement(self) -> Arrangement {
  claim result.source_at.size == @sources.size
  claim every at in 0..@sources.size {
    if result.is_crossed(at) { @is_in_doubt(at) }
  }

  suspects = by_rank(@suspects(), @ranks())
  cheapest_arrangement(@sources.size, suspects, @costs(suspects))
}

// Returns the antennas on which the search could as well have put another source.
fn Evidence.ties(self) -> List<Int> {
  suspects = by_rank(@suspects(), @ranks())
  tied_antennas(suspects, @costs(suspects), @owners())
}

fn Evidence.suspects(self) -> List<Int> {
  claim result == range_list(0, @sources.size).filter(at => @is_in_doubt(at))

  List
    .filled_by(@sources.size, at => at)
    .filter(at => @sources[at].aim is none or @is_off_antenna(at, at))
}

fn Evidence.ranks(self) -> List<Size> { @sources.map(source => source.rank) }

fn by_rank(sources: [Int], ranks: [Size]) -> List<Int> {
  claim every at in result { sources.has(at) }

  sources.sorted_by(at => ranks[at])
}

fn Evidence.costs(self, suspects: [Int]) -> List<List<Int>> {
  require every at in suspects { 0 <= at < @sources.size }
  claim never panics

  suspects.map(source => suspects.map(antenna => @cost(source, antenna)))
}

// This sees no bearings, so it can't depend on where north is.
fn cheapest_arrangement(size: Size, suspects: [Int], costs: [List<Int>]) -> Arrangement {
  claim result.source_at.size == size
  claim every at in 0..size {
    if result.is_crossed(at) { suspects.has(at) }
  }

  var best = Arrangement.planned(size)
  for column, row in assignment.cheapest(costs) { best.connect(suspects[row], suspects[column]) }

  best
}

fn tied_antennas(suspects: [Int], costs: [List<Int>], owners: [Size]) -> List<Int> {
  assignment.tied_columns(costs, suspects.map(at => owners[at])).map(column => suspects[column])
}

// Prefers the explanation with the fewest faults. A turned antenna is one fault however far it has
// turned, so the error is capped, and each cable that's out of place costs a little. The cap is
// above any error that still fits, so an antenna that a source fits beats one that it's far from.
fn Evidence.cost(self, source: Int, antenna: Int) -> Int {
  cap = max(@tolerance, @uncertainty(source)) + 2 * @tolerance
  min(@error(source, antenna), cap) + if source == antenna { 0 } else { @tolerance.ceil_div(2) }
}
