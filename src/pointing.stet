// Estimates where each of a band's sources points, from the readings alone.
//
// It fits a model of the antennas to the compared levels. The plan's azimuths play no part, so they
// can't pull an estimate toward themselves.
import ./bearing { Bearing, Separation }
import ./profile { Slice }
import ./survey { Location }

// The readings rule out directions that are `uncertainty` degrees or more from `bearing`.
pub data Aim { bearing: Bearing, uncertainty: Separation }

pub type Estimate =
  | silent   // never heard
  | unclear  // heard, but the readings don't show where it points
  | toward(Aim)

// The fit starts from a common sector antenna, and leaves it only as far as the readings call for.
const usual_beamwidth = 65.0
const usual_back_loss = 25.0

// It starts again from the narrowest antenna that's in common use.
const narrow_beamwidth = 33.0

// However well the model fits, real levels are taken to be uncertain by this many dB.
const least_noise = 2.0

// Another direction is ruled out when it fits worse by this many standard deviations.
const certainty = 3.0

// The search stops once a whole round gains less than this, in squared dB.
const negligible_misfit = 0.02

// The directions that are tried against each estimate, in degrees to either side of it.
const rival_angles: List<Separation> = [180, 120, 80, 45, 30, 20, 10]
const max_uncertainty = 45

// Ports whose beams are this many degrees apart, or fewer, may well be on one antenna.
const sibling_reach = 30

// A main lobe is looked for this many degrees to either side of a beam's direction.
const lobe_reach = 20

// Against the strongest source, one leads at this many dB or above, and has faded at this or below.
const leading_level = -6.0
const faded_level = -12.0

// A source with a main lobe has faded in at least one slice in this many.
const faded_one_in = 6

// Returns an estimate for each of a location's strengths. `order` lists their places, each once.
// The fit can stop somewhere else if it takes the sources in another order, so it uses only this
// one. With `has_ports`, the sources are ports, of which several may be on one antenna.
pub fn estimate(locations: [Location], order: [Size], has_ports: Bool = false) -> List<Estimate> {
  var fits = Fits(profile.slices(locations), order)
  has_holes = profile.has_holes(locations)
  List.filled_by(order.size, source => {
    if locations.all(location => location.strengths[source] is none) { return Estimate.silent }
    if has_holes { return Estimate.unclear }
    if fits.aim(source, has_ports) is some(aim) { Estimate.toward(aim) } else { Estimate.unclear }
  })
}

// A band's compared levels, and the models that fit them. `uncertainties` keeps each set of beams'
// figure, which is slow to work out, and which all of an antenna's ports ask for.
type Fits {
  slices: List<Slice>,
  chosen: Model,  // gives the directions
  plausible: List<Model>,
  uncertainties: Map<List<Size>, Separation?> = Map(),
}

fn Fits.new(take slices: List<Slice>, order: [Size]) -> Fits {
  plausible = plausible_fits(slices, order)

  // The earliest start's fit is chosen, though it needn't have the least misfit. The readings can't
  // choose among the plausible ones, so a later start moves a direction only by ruling out those
  // before it. Each ± figure takes them all in.
  Fits { slices, chosen: plausible[0], plausible }
}

// Returns none if the readings don't show where the source points.
fn Fits.aim(edit self, source: Size, has_ports: Bool) -> Aim? {
  at = try @chosen.beams.find_where(beam => beam.source == source)
  direction = bearing.nearest(@chosen.beams[at].azimuth)
  together: List<Size> = if has_ports { @chosen.beams_along(direction) } else { [at] }
  siblings = together.filter(other => other != at).map(other => @chosen.beams[other].source)
  if not shows_main_lobe(@slices, source, direction, siblings) { return none }

  // A port can be close to its siblings for sure, while it's less sure where they all point.
  own = try @uncertainty([at])
  common = try @uncertainty(together)
  Aim { bearing: direction, uncertainty: max(own, common) }
}

fn Fits.uncertainty(edit self, beams: [Size]) -> Separation? {
  @uncertainties.get_or_insert_by(beams, () => @chosen.uncertainty(@slices, beams, @plausible))
}

// The model finds a beam even in noise, or in what leaks from the back of an antenna. A real one is
// about the strongest source in most of the slices in front of it, and fades elsewhere.
fn shows_main_lobe(slices: [Slice], source: Size, direction: Bearing, siblings: [Size]) -> Bool {
  ahead = slices.filter(
    slice => bearing.separation(direction, bearing.nearest(slice.bearing)) <= lobe_reach
  )
  leading =
    ahead.count(slice => lead(slice, source, siblings) is some(level) and level >= leading_level)
  faded = slices.count(
    slice => not (lead(slice, source, siblings) is some(level) and level > faded_level)
  )
  2 * leading > ahead.size and faded_one_in * faded >= slices.size
}

// Returns a source's level against the strongest, leaving out the other ports on its antenna. Noise
// or a lossy cable would keep it behind the best of those, even straight ahead.
fn lead(slice: Slice, source: Size, siblings: [Size]) -> F64? {
  level = try slice.levels[source]
  if siblings.is_empty() { return level }

  var strongest = level
  for other, heard in slice.levels {
    if heard is some(its) and not siblings.has(other) { strongest = max(strongest, its) }
  }

  level - strongest
}

// `power` is in dB, and `spread` multiplies the model's beamwidth. They let a source be weaker or
// wider than the others without any of them seeming to have turned.
type Beam { source: Size, azimuth: F64, power: F64 = 0.0, spread: F64 = 1.0 }

fn Beam.angle_to(self, other: Beam) -> Separation {
  bearing.separation(bearing.nearest(@azimuth), bearing.nearest(other.azimuth))
}

type Model { beams: List<Beam>, beamwidth: F64 = usual_beamwidth, back_loss: F64 = usual_back_loss }

fn Model.beams_along(self, direction: Bearing) -> List<Size> {
  List.filled_by(@beams.size, at => Size(at)).filter(at => {
    bearing.separation(direction, bearing.nearest(@beams[at].azimuth)) <= sibling_reach
  })
}

// The horizontal pattern of 3GPP TR 36.814: a parabola in dB, down to a floor behind the antenna.
fn Model.level(self, beam: Beam, toward: F64) -> F64 {
  apart = toward - beam.azimuth
  widths = (apart - 360.0 * (apart / 360.0).round_half_even()) / (@beamwidth * beam.spread)
  beam.power - min(12.0 * widths * widths, @back_loss)
}

// Returns how badly the model fits, in squared dB.
fn Model.misfit(self, slices: [Slice]) -> F64 {
  // These small penalties settle whatever the readings leave open.
  oddness = square(8.0 * (@beamwidth / usual_beamwidth).ln())
    + square((@back_loss - usual_back_loss) / 4.0)
    + @beams.sum(beam => 8.0 * square(beam.power / 4.0).log1p())
    + @beams.sum(beam => 8.0 * square(beam.spread.ln() / 0.2).log1p())
  oddness + slices.sum(slice => weight(slice) * @slice_misfit(slice))
}

fn Model.slice_misfit(self, slice: Slice) -> F64 {
  // Only differences count, so first find the shift that best lines up the sources that were heard.
  var total = 0.0, heard = 0.0, weakest = 0.0
  for beam in @beams {
    level = slice.levels[beam.source] else continue
    total += level - @level(beam, slice.bearing)
    heard += 1.0
    weakest = min(weakest, level)
  }

  @beams.sum(beam => {
    expected = @level(beam, slice.bearing) + total / heard
    match slice.levels[beam.source] {
      some(level) => square(expected - level)
      // All that's known of a missing source is that it was weaker than the rest.
      none => square(max(expected - weakest, 0.0))
    }
  })
}

// More locations make a slice surer, but only up to a point, since they share their surroundings.
fn weight(slice: Slice) -> F64 { F64(slice.location_count) / F64(slice.location_count + 1) }

fn square(x: F64) -> F64 { x * x }

// One way to begin a fit. The beams are first pointed by their levels against the `baseline`.
data Start { baseline: Baseline, beamwidth: F64, opening: Opening }

// A source is level with the strongest even where all are weak, but it's only well above their
// average in front of its antenna.
type Baseline = strongest | average

// What a fit adjusts first. Beams that are free to turn at once can swing round to make up for a
// weak or a wide one, and beams that aren't can stretch to make up for a bad guess.
type Opening =
  | sweep    // Turn the beams, and try each of them all the way round.
  | stretch  // Change only their powers and spreads.
  | turn     // Change all but their spreads.

// Where no source is strong on one side of the tower, quite different models can give much the same
// levels, and no step of one beam leads from one to another. So there are several starts. The first
// is the most thorough, and the others are there to find what it misses.
const starts: List<Start> = [
  Start { baseline: :strongest, beamwidth: usual_beamwidth, opening: :sweep },
  Start { baseline: :average, beamwidth: usual_beamwidth, opening: :stretch },
  Start { baseline: :average, beamwidth: usual_beamwidth, opening: :turn },
  Start { baseline: :average, beamwidth: narrow_beamwidth, opening: :stretch },
  Start { baseline: :average, beamwidth: narrow_beamwidth, opening: :turn },
]

// Returns the fits that the readings don't rule out, in the order of their starts. They all have
// the same sources' beams.
fn plausible_fits(slices: [Slice], order: [Size]) -> List<Model> {
  fits = starts.map(start => fit(slices, order, start))
  best = fits.min_by(model => model.misfit(slices)) else panic("there are several")
  limit = best.misfit_limit(slices, 1)
  fits.filter(model => model.misfit(slices) <= limit)
}

fn fit(slices: [Slice], order: [Size], start: Start) -> Model {
  var model = Model {
    beams: first_guess(slices, order, start.baseline),
    beamwidth: start.beamwidth,
  }

  parameters = model.parameters()
  turning = parameters.filter(parameter => parameter is not :spread(_))
  stretching = parameters.filter(parameter => parameter is :power(_) | :spread(_))
  match start.opening {
    :sweep => model.sweep(slices, turning)
    :stretch => model.refine(slices, stretching)
    :turn => model.refine(slices, turning)
  }

  model.refine(slices, parameters)
  model
}

// Small steps can stop in a hollow that isn't the deepest, so this also tries each beam all the way
// round. `turning` keeps the beams to one width, or a misplaced one would stretch to fit.
fn Model.sweep(edit self, slices: [Slice], turning: [Parameter]) {
  for _ in 0..2 {
    var misfit = @refine(slices, turning)
    for at in 0..@beams.size {
      for degrees in 10..360 by 10 { @try_step(slices, :azimuth(at), F64(degrees), edit misfit) }
    }
  }

  @refine(slices, turning)
}

// Points a beam for each source that a slice has, at the center of its power above the baseline.
fn first_guess(slices: [Slice], order: [Size], baseline: Baseline) -> List<Beam> {
  var beams = List<Beam>()
  for source in order {
    if slices.all(slice => slice.levels[source] is none) { continue }

    var east = 0.0, north = 0.0
    for slice in slices {
      level = slice.levels[source] else continue
      power = F64(10).pow((level - baseline.level(slice, order)) / 10.0)
      east += power * slice.bearing.to_radians().sin()
      north += power * slice.bearing.to_radians().cos()
    }

    beams.push(Beam { source, azimuth: east.atan2(north).to_degrees() })
  }

  beams
}

// Even the rounding of a sum can change where the fit stops, so the average goes in `order` too.
fn Baseline.level(self, slice: Slice, order: [Size]) -> F64 {
  match self {
    :strongest => 0.0
    :average => order.sum(source => slice.levels[source] else -usual_back_loss) / F64(order.size)
  }
}

type Parameter = azimuth(Size) | power(Size) | spread(Size) | beamwidth | back_loss

fn Model.parameters(self) -> List<Parameter> {
  var parameters: List<Parameter> = [:beamwidth, :back_loss]
  for at in 0..@beams.size { parameters.append([:azimuth(at), :power(at), :spread(at)]) }
  parameters
}

// Adjusts these parameters one at a time, in ever smaller steps. Returns the misfit that's left.
fn Model.refine(edit self, slices: [Slice], parameters: [Parameter]) -> ignorable F64 {
  var misfit = @misfit(slices)
  for step in [8.0, 4.0, 2.0, 1.0, 0.5] {
    loop {
      before = misfit
      for parameter in parameters {
        for signed_step in [step, -step] {
          if @try_step(slices, parameter, signed_step, edit misfit) { break }
        }
      }

      if before - misfit < negligible_misfit { break }
    }
  }

  misfit
}

// Takes the step only if that lowers the misfit.
fn Model.try_step(
  edit self,
  slices: [Slice],
  parameter: Parameter,
  step: F64,
  edit misfit: F64,
) -> ignorable Bool {
  var changed = copy self
  match parameter {
    :azimuth(at) => changed.beams[at].azimuth += step
    :power(at) => changed.beams[at].power += step / 2.0
    :spread(at) => changed.beams[at].spread *= (step / 64.0).exp()
    :beamwidth => changed.beamwidth = (@beamwidth + step).clamp(10.0, 150.0)
    :back_loss => changed.back_loss = (@back_loss + step / 2.0).clamp(10.0, 45.0)
  }

  changed_misfit = changed.misfit(slices)
  if changed_misfit >= misfit { return false }
  self = changed
  misfit = changed_misfit
  true
}

// Pins some beams at each rival direction, and lets the rest of the model make up for that as well
// as it can. Returns the smallest angle from which on all the rivals still fit clearly worse, and
// which none of the `plausible` fits reaches, or none if that's too wide to be of use.
fn Model.uncertainty(self, slices: [Slice], pinned: [Size], plausible: [Model]) -> Separation? {
  limit = @misfit_limit(slices, pinned.size)
  others = @parameters().filter(parameter => not (parameter is :azimuth(at) and pinned.has(at)))
  var ruled_out: Separation? = none
  for angle in rival_angles {
    if plausible.any(other => pinned.any(at => @beams[at].angle_to(other.beams[at]) >= angle)) {
      break
    }

    is_ruled_out = [-angle, angle].all(degrees => {
      var rival = copy self
      for at in pinned { rival.beams[at].azimuth += F64(degrees) }
      rival.refine(slices, others) > limit
    })

    if not is_ruled_out { break }
    if angle <= max_uncertainty { ruled_out = angle }
  }

  ruled_out
}

// The readings rule out a model whose misfit is above this.
fn Model.misfit_limit(self, slices: [Slice], pinned_count: Size) -> F64 {
  @misfit(slices) + square(certainty) * @noise_variance(slices, pinned_count)
}

// Part of what the model gets wrong about an antenna, it gets wrong for each of its ports, so they
// count for less than as many separate sources. The square root was chosen on simulated drives:
// without it more correct antennas were blamed, and with the full count fewer towers were settled.
fn Model.noise_variance(self, slices: [Slice], pinned_count: Size) -> F64 {
  comparisons = slices.sum(slice => max(slice.levels.count(level => level is not none) - 1, 1))
  parameters = 2 * @beams.size + 1
  max(
    F64(pinned_count).sqrt() * @misfit(slices) / F64(max(comparisons - parameters, 1)),
    square(least_noise),
  )
}
