// Puts the bands together. An antenna that turns takes all its bands with it, so comparing them is
// what tells a turned antenna from a mistaken record.
import ./band_check { BandCheck, Rules }
import ./bearing { Bearing, Turn }
import ./plan { Plan }
import ./pointing { Aim }
import ./survey { Survey }
import ./swaps { Degrees }

pub data Diagnosis { bands: List<BandCheck>, faults: List<Fault> }

// What's wrong apart from the cables. Each holds the bands of one antenna, except the last.
pub type Fault =
  | turned(List<Sighting>)
  | bands_disagree(List<Sighting>)
  | plan_contradicts_itself(antenna: Text, sightings: List<Sighting>)
  | all_rotated(Turn)

// A source that an antenna was found to carry on one band. `may_be_crossed` means that it
// could be on another antenna instead, in the place of a left-out port.
pub data Sighting {
  antenna: Text,
  band: Text,
  source: Text,
  azimuth: Bearing,
  aim: Aim,
  may_be_crossed: Bool = false,
}

pub type Outcome = as_planned | faulty | undecided

pub fn diagnose(plan: Plan, survey: Survey, rules: Rules) -> Diagnosis {
  require survey.bands.size == plan.bands.size
  claim result.bands.size == plan.bands.size
  claim every at, checked in result.bands {
    checked.is_drawn_from(plan, plan.bands[at], survey.bands[at], rules)
      and checked.estimates == band_check.estimates_for(plan.bands[at], survey.bands[at])
      and checked.evidence.allows(checked.crossings)
  }

  bands = List.filled_by(plan.bands.size, at => {
    band_check.check(plan, plan.bands[at], survey.bands[at], rules)
  })

  combine(plan, bands, rules.tolerance)
}

pub fn combine(plan: Plan, take bands: List<BandCheck>, tolerance: Degrees) -> Diagnosis {
  seen = bands.flat_map(band => sightings(band))
  Diagnosis { bands, faults: faults(plan, seen, tolerance) }
}

pub fn Diagnosis.outcome(self) -> Outcome {
  claim (result is :as_planned)
    == (@faults.is_empty() and every band in @bands {
      band.band.left_out.is_empty()
        and every source in 0..band.evidence.sources.size { band.is_confirmed(source) }
    })

  claim (result is :faulty)
    == (not @faults.is_empty() or any band in @bands {
      any source in 0..band.evidence.sources.size {
        band.is_astray(source) or band.is_absent(source)
      }
    })

  var is_settled = true
  for at, band in @bands {
    // These two aren't needed, but without them the proof takes the longer search.
    invariant is_settled == every done in @bands[..at] {
      every source in 0..done.evidence.sources.size { done.is_confirmed(source) }
    }

    spec was_settled = is_settled
    for source in 0..band.evidence.sources.size {
      invariant is_settled == (was_settled and every done in 0..source { band.is_confirmed(done) })

      match band.status(source) {
        :as_planned => {}
        :crossed | :misdirected | :missing => return :faulty
        // A source can be plainly off its plan while the cause is still open.
        :maybe_crossed if band.evidence.is_shown_off_plan(source) => return :faulty
        :maybe_crossed | :unconfirmed => is_settled = false
      }
    }
  }

  if not @faults.is_empty() { return :faulty }

  // Ports that were left out haven't been measured, and could be crossed with each other.
  if is_settled and @bands.all(checked => checked.band.left_out.is_empty()) {
    :as_planned
  } else {
    :undecided
  }
}

fn sightings(checked: BandCheck) -> List<Sighting> {
  var found = List<Sighting>()
  for antenna, planned in checked.band.sources {
    source = checked.source_at(antenna) else continue
    if checked.is_split(antenna) { continue }
    found.push(Sighting {
      antenna: planned.antenna,
      band: checked.band.name,
      source: checked.band.sources[source].name(),
      azimuth: planned.azimuth,
      aim: checked.evidence.sources[source].aim else panic("a placed source has a direction"),
      may_be_crossed: checked.evidence.points_at_left_out_azimuth(source, antenna),
    })
  }

  found
}

fn faults(plan: Plan, seen: [Sighting], tolerance: Degrees) -> List<Fault> {
  antennas = Set.of(plan.bands.flat_map(band => band.sources.map(source => source.antenna))).keys()
  is_whole_site = antennas.size > 1
    and antennas.all(antenna => seen.any(sighting => sighting.antenna == antenna))
    and not antennas.any(antenna => plan.disagrees_about(antenna, tolerance))
  if is_whole_site and common_turn(seen, tolerance) is some(turn) { return [:all_rotated(turn)] }

  antennas.filter_map(antenna => {
    own = seen.filter(sighting => sighting.antenna == antenna)
    if plan.disagrees_about(antenna, tolerance) {
      return some(Fault.plan_contradicts_itself(antenna, own))
    }

    if not own.any(sighting => sighting.is_off(tolerance)) { return none }
    if own.any(a => own.any(b => swaps.point_apart(a.aim, b.aim, tolerance))) {
      return some(Fault.bands_disagree(own))
    }

    some(Fault.turned(own))
  })
}

fn Sighting.is_off(self, tolerance: Degrees) -> Bool { swaps.is_off(@aim, @azimuth, tolerance) }

// Returns the average angle from the planned azimuths to the measured directions.
pub fn average_turn(seen: [Sighting]) -> Turn {
  require not seen.is_empty()

  // Averaging vectors, and not numbers, makes 179° and -179° come to 180°.
  // Each angle is wrapped first, or an average that ends in a half would be rounded up or down
  // according to where north is.
  angles =
    seen.map(sighting => F64(bearing.turn(sighting.azimuth, sighting.aim.bearing)).to_radians())
  average = angles.sum(angle => angle.sin()).atan2(angles.sum(angle => angle.cos()))
  bearing.turn(0, bearing.nearest(average.to_degrees()))
}

// Returns the angle by which every source is off, if one angle explains them all.
fn common_turn(seen: [Sighting], tolerance: Degrees) -> Turn? {
  turn = average_turn(seen)
  is_common = seen.all(sighting => {
    sighting.is_off(tolerance)
      and not swaps.is_off(sighting.aim, bearing.rotated(sighting.azimuth, turn), tolerance)
  })

  if is_common { turn } else { none }
}
