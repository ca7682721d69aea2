// Whether the crew drove through a direction, and where they still have to go.
import ./bearing { Bearing, Turn, rotated, separation }

// A beam is nearly flat across its front, and it's the fall on each flank that shows where it
// points. So a direction needs readings in three arcs of 40°: ahead, and on either side.
const arc_reach = 20
const flank = 40

pub type Needed = Int where it >= 1, "must be at least 1"

// `locations` has the bearing of each place with readings, and each arc takes `needed` of them.
pub data Coverage { locations: List<Bearing>, needed: Needed }

// Runs clockwise, and includes both ends.
pub data Arc { from: Bearing, to: Bearing }

pub spec fn Arc.has(self, degree: Int) -> Bool {
  if @from <= @to { @from <= degree <= @to } else { degree >= @from or degree <= @to }
}

// Counts the locations that are `low` to `high` degrees clockwise of a direction.
spec fn Coverage.count_between(self, direction: Bearing, low: Int, high: Int) -> Int {
  @locations.count(location => low <= bearing.turn(direction, location) <= high)
}

pub spec fn Coverage.surrounds(self, direction: Bearing) -> Bool {
  @count_between(direction, -60, -20) >= @needed
    and @count_between(direction, -20, 20) >= @needed
    and @count_between(direction, 20, 60) >= @needed
}

// True if a degree is in one of a direction's three arcs, and that arc is short of locations.
pub spec fn Coverage.lacks(self, direction: Bearing, degree: Bearing) -> Bool {
  apart = bearing.turn(direction, degree)
  (-60 <= apart <= -20 and @count_between(direction, -60, -20) < @needed)
    or (-20 <= apart <= 20 and @count_between(direction, -20, 20) < @needed)
    or (20 <= apart <= 60 and @count_between(direction, 20, 60) < @needed)
}

pub fn Coverage.covers(self, direction: Bearing) -> Bool {
  claim result == @surrounds(direction)

  @fills_arc(rotated(direction, -flank))
    and @fills_arc(direction)
    and @fills_arc(rotated(direction, flank))
}

pub fn Coverage.covers_all_round(self) -> Bool {
  List.filled_by(360, at => Bearing(at)).all(middle => @fills_arc(middle))
}

fn Coverage.fills_arc(self, middle: Bearing) -> Bool {
  @locations.count(location => separation(middle, location) <= arc_reach) >= @needed
}

// Returns the arcs that need more readings before all these directions are covered.
pub fn Coverage.gaps(self, directions: [Bearing]) -> List<Arc> {
  claim every degree in 0..360 {
    result.any(gap => gap.has(degree)) == directions.any(direction => @lacks(direction, degree))
  }

  var is_wanted = [false; 360]
  for at, direction in directions {
    invariant every degree in 0..360 {
      is_wanted[degree] == directions[..at].any(done => @lacks(done, degree))
    }

    @mark_gaps(direction, edit is_wanted)
  }

  runs(is_wanted)
}

fn Coverage.mark_gaps(self, direction: Bearing, edit is_wanted: [Bool; 360]) {
  claim every degree in 0..360 {
    is_wanted[degree] == ((old is_wanted)[degree] or @lacks(direction, degree))
  }

  @mark_gap(rotated(direction, -flank), edit is_wanted)
  @mark_gap(direction, edit is_wanted)
  @mark_gap(rotated(direction, flank), edit is_wanted)
}

fn Coverage.mark_gap(self, middle: Bearing, edit is_wanted: [Bool; 360]) {
  claim every degree in 0..360 {
    is_wanted[degree]
      == ((old is_wanted)[degree] or (separation(middle, degree) <= 20 and not @fills_arc(middle)))
  }

  if @fills_arc(middle) { return }
  for degree in 0..360 {
    if separation(middle, degree) <= arc_reach { is_wanted[degree] = true }
  }
}

// Joins neighboring degrees into arcs, through north too.
fn runs(is_wanted: [Bool; 360]) -> List<Arc> {
  claim every degree in 0..360 { result.any(arc => arc.has(degree)) == is_wanted[degree] }

  if is_wanted.all(it => it) { return [Arc { from: 0, to: 359 }] }

  var arcs = List<Arc>()
  for from in 0..360 {
    // Each arc goes on to the end of its run.
    invariant every arc in arcs { is_run(is_wanted, arc) }

    // Each run that starts before `from` has an arc.
    invariant every start in 0..from {
      if is_wanted[start] and not is_wanted[rotated(start, -1)] {
        arcs.any(arc => arc.from == start)
      }
    }

    if not is_wanted[from] or is_wanted[rotated(from, -1)] { continue }
    var to: Bearing = from
    while is_wanted[rotated(to, 1)] {
      invariant every degree in 0..360 {
        if Arc { from, to }.has(degree) { is_wanted[degree] }
      }

      to = rotated(to, 1)
    }

    arcs.push(Arc { from, to })
  }

  spec unwanted = is_wanted.find_where(it => not it) else 0
  prove every degree in 0..360 {
    if is_wanted[degree] { arcs.any(arc => arc.has(degree)) }
  } by {
    is_in_a_run(is_wanted, arcs, unwanted, degree)
  }

  arcs
}

spec fn is_run(is_wanted: [Bool; 360], arc: Arc) -> Bool {
  not is_wanted[rotated(arc.to, 1)] and every degree in 0..360 {
    if arc.has(degree) { is_wanted[degree] }
  }
}

// Going back from a wanted degree, its run starts before the `unwanted` one is reached.
proof fn is_in_a_run(is_wanted: [Bool; 360], arcs: [Arc], unwanted: Bearing, degree: Bearing) {
  require not is_wanted[unwanted], every arc in arcs { is_run(is_wanted, arc) }
  require every start in 0..360 {
    if is_wanted[start] and not is_wanted[rotated(start, -1)] { arcs.any(arc => arc.from == start) }
  }

  claim if is_wanted[degree] { arcs.any(arc => arc.has(degree)) }
  decreases (degree - unwanted).floor_mod(360)

  if is_wanted[degree] { is_in_a_run(is_wanted, arcs, unwanted, rotated(degree, -1)) }
}

pub spec fn Coverage.is_turned(self, original: Coverage, degrees: Turn) -> Bool {
  @needed == original.needed
    and @locations == original.locations.map(location => rotated(location, degrees))
}

// A drive that's turned with the tower, even through north, covers the same sectors.
pub proof fn north_is_not_special(a: Coverage, b: Coverage, degrees: Turn, direction: Bearing) {
  require b.is_turned(a, degrees)
  claim b.surrounds(rotated(direction, degrees)) == a.surrounds(direction)

  prove every at, location in a.locations {
    bearing.turn(rotated(direction, degrees), b.locations[at]) == bearing.turn(direction, location)
  } by {
    bearing.north_is_not_special(direction, location, degrees)
  }
}
