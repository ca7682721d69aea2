// Compares a band's sources at each location, and sums that up for each slice of the compass.
//
// Distance, hills and buildings weaken all of a tower's sources alike, so the difference between
// two sources at one location depends only on the antennas.
import ./survey { Location }

const slice_degrees = 10

// `levels` has each source's usual level in dB against the strongest, or none if it usually isn't
// heard. At least one is heard.
pub data Slice { bearing: F64, location_count: Size, levels: List<F64?> }

// Medians keep a stray reflection, or one long road, from outweighing the rest of the drive.
pub fn slices(locations: [Location]) -> List<Slice> {
  by_slice(locations).filter_map(group => slice(group))
}

fn by_slice(locations: [Location]) -> List<List<Location>> {
  var groups = List.filled(360 / slice_degrees, List<Location>())
  for location in locations { groups[location.bearing / slice_degrees].push(location) }
  groups
}

// True if the log often leaves out a source that was there to be heard, as that of a scanner that
// takes the sources in turn does. Then a source's absence doesn't show that it was weak.
pub fn has_holes(locations: [Location]) -> Bool {
  groups = by_slice(locations).filter(group => group.size >= 2)
  6 * groups.sum(group => hole_count(group)) > groups.sum(group => group.size)
}

// Counts a slice's locations that lack the source that its other locations have most often.
fn hole_count(locations: [Location]) -> Int {
  heard_counts = List.filled_by(locations[0].strengths.size, source => {
    locations.count(location => location.strengths[source] is not none)
  })

  locations.count(location => {
    var most_if_heard = 0, most_if_missing = 0
    for source, count in heard_counts {
      if location.strengths[source] is none {
        most_if_missing = max(most_if_missing, count)
      } else {
        most_if_heard = max(most_if_heard, count - 1)
      }
    }

    most_if_missing > most_if_heard
  })
}

fn slice(locations: [Location]) -> Slice? {
  source_count = (try locations.first()).strengths.size
  compared = locations.map(location => against_strongest(location.strengths))
  levels: List<F64?> = List.filled_by(source_count, source => {
    level = median(compared.map(each_level => each_level[source]))
    if level.is_finite() { some(level) } else { none }
  })

  if levels.all(level => level is none) { return none }

  // No slice spans north, so its bearings are in order as plain numbers.
  bearing = median(locations.map(location => F64(location.bearing)))
  Slice { bearing, location_count: locations.size, levels }
}

// A source that wasn't heard ranks below all that were.
fn against_strongest(strengths: [F64?]) -> List<F64> {
  strongest = strengths.filter_map(it => it).max() else panic("a location has a reading")
  strengths.map(strength => (strength else -F64.infinity()) - strongest)
}

fn median(take values: List<F64>) -> F64 {
  values.sort_by(it => it)
  (values[(values.size - 1) / 2] + values[values.size / 2]) / 2.0
}
