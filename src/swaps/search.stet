// Searches for the arrangement of a band's cables that explains the measured directions best.
part of swaps

// `ties` has the antennas on which the search could as well have put another source.
data Search { best: Arrangement, ties: List<Int> }

// Only sources that might not point as planned are tried on other antennas.
fn Evidence.search(self) -> Search {
  claim result.best.source_at.size == @sources.size
  claim every at in 0..@sources.size {
    if result.best.is_crossed(at) { @is_in_doubt(at) }
  }

  owners = @owners()
  suspects = by_owner(@suspects(), owners)
  costs = @costs(suspects)
  Search {
    best: cheapest_arrangement(@sources.size, suspects, costs),
    ties: tied_antennas(suspects, costs, owners),
  }
}

fn Evidence.suspects(self) -> List<Int> {
  claim result == range_list(0, @sources.size).filter(at => @is_in_doubt(at))

  List
    .filled_by(@sources.size, at => at)
    .filter(at => @sources[at].aim is none or @is_off_antenna(at, at))
}

// Where arrangements cost the same, the order of the suspects decides which is found.
fn by_owner(sources: [Int], owners: [Size]) -> List<Int> {
  claim every at in result { sources.has(at) }

  sources.sorted_by(at => owners[at])
}

fn Evidence.costs(self, suspects: [Int]) -> List<List<Int>> {
  require every at in suspects { 0 <= at < @sources.size }
  claim never panics

  suspects.map(source => suspects.map(antenna => @cost(source, antenna)))
}

// This sees no bearings, so it can't depend on where north is.
fn cheapest_arrangement(size: Size, suspects: [Int], costs: [List<Int>]) -> Arrangement {
  claim result.source_at.size == size
  claim every at in 0..size {
    if result.is_crossed(at) { suspects.has(at) }
  }

  var best = Arrangement.planned(size)
  for column, row in assignment.cheapest(costs) { best.connect(suspects[row], suspects[column]) }

  best
}

fn tied_antennas(suspects: [Int], costs: [List<Int>], owners: [Size]) -> List<Int> {
  assignment.tied_columns(costs, suspects.map(at => owners[at])).map(column => suspects[column])
}

// Prefers the explanation with the fewest faults. A turned antenna is one fault however far it has
// turned, so the error is capped, and each cable that's out of place costs a little. The cap is
// above any error that still fits, so an antenna that a source fits beats one that it's far from.
fn Evidence.cost(self, source: Int, antenna: Int) -> Int {
  cap = max(@tolerance, @uncertainty(source)) + 2 * @tolerance
  min(@error(source, antenna), cap) + if source == antenna { 0 } else { @tolerance.ceil_div(2) }
}
