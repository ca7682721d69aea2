// Whether the crew drove through a direction, and where they still have to go.
import ./bearing { Bearing, rotated, separation }

// A beam is nearly flat across its front, and it's the fall on each flank that shows where it
// points. So a direction needs readings in three arcs of 40°: ahead, and on either side.
const arc_reach = 20
const flank = 40

pub type Needed = Int where it >= 1, "must be at least 1"

// `locations` has the bearing of each place with readings, and each arc takes `needed` of them.
pub data Coverage { locations: List<Bearing>, needed: Needed }

// Runs clockwise, and includes both ends.
pub data Arc { from: Bearing, to: Bearing }

// Counts the locations that are `low` to `high` degrees clockwise of a direction.
spec fn Coverage.count_between(self, direction: Bearing, low: Int, high: Int) -> Int {
  @locations.count(location => low <= bearing.turn(direction, location) <= high)
}

pub spec fn Coverage.surrounds(self, direction: Bearing) -> Bool {
  @count_between(direction, -60, -20) >= @needed
    and @count_between(direction, -20, 20) >= @needed
    and @count_between(direction, 20, 60) >= @needed
}

pub fn Coverage.covers(self, direction: Bearing) -> Bool {
  claim result == @surrounds(direction)

  @fills_arc(rotated(direction, -flank))
    and @fills_arc(direction)
    and @fills_arc(rotated(direction, flank))
}

fn Coverage.fills_arc(self, middle: Bearing) -> Bool {
  @locations.count(location => separation(middle, location) <= arc_reach) >= @needed
}

// Returns the arcs that need more readings before all these directions are covered.
pub fn Coverage.gaps(self, directions: [Bearing]) -> List<Arc> {
  var is_wanted = [false; 360]
  for direction in directions {
    for middle in [rotated(direction, -flank), direction, rotated(direction, flank)] {
      if @fills_arc(middle) { continue }
      for step in -arc_reach..=arc_reach { is_wanted[rotated(middle, step)] = true }
    }
  }

  runs(is_wanted)
}

// Joins neighboring degrees into arcs, through north too.
fn runs(is_wanted: [Bool; 360]) -> List<Arc> {
  if is_wanted.all(it => it) { return [Arc { from: 0, to: 359 }] }

  var arcs = List<Arc>()
  for from in 0..360 {
    if not is_wanted[from] or is_wanted[rotated(from, -1)] { continue }
    var to: Bearing = from
    while is_wanted[rotated(to, 1)] { to = rotated(to, 1) }
    arcs.push(Arc { from, to })
  }

  arcs
}
