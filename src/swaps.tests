import random

fn driven(from: Int, to: Int) -> Coverage {
  Coverage { locations: List.filled_by(to - from, step => (from + step) % 360), needed: 5 }
}

// Each row is a planned azimuth, and where its signal was seen to point.
fn evidence(rows: [(Bearing, Bearing?)]) -> Evidence {
  site = evidence_of_ports(rows.map(((azimuth, seen)) => (azimuth, List.filled(1, seen))))
  Evidence { ..site, has_ports: false }
}

// Each row is a planned azimuth, and where each of its signal's ports was seen to point. The rows
// are in the order of the signals' names.
fn evidence_of_ports(rows: [(Bearing, List<Bearing?>)]) -> Evidence {
  var sources = List<MeasuredSource>()
  for owner, (azimuth, ports) in rows {
    for seen in ports {
      aim = seen.map(toward => Aim { bearing: toward, uncertainty: 10 })
      sources.push(MeasuredSource { owner, azimuth, aim })
    }
  }

  Evidence { sources, coverage: driven(0, 360), tolerance: 20, margin: 30, has_ports: true }
}

// No source has a direction yet. A signal with one port is taken to have none.
fn unmeasured(azimuths: [Bearing], port_count: Size = 1) -> Evidence {
  ports: List<Bearing?> = List.filled(port_count, none)
  Evidence {
    ..evidence_of_ports(azimuths.map(azimuth => (azimuth, ports))),
    has_ports: port_count > 1,
  }
}

fn Evidence.outcome(self) -> Text {
  @crossings().map(crossing => "{crossing.cables.source_at} {crossing.verdict.name}").join("; ")
}

test "every way to cross six cables is found" (order: [u8; 6], first: Bearing) {
  source_at = List.filled_by(6, at => at).sorted_by(at => order[at])
  var site = unmeasured(List.filled_by(6, at => Bearing((first + 60 * at) % 360)))
  for antenna, signal in source_at {
    site.sources[signal].aim = Aim { bearing: site.sources[antenna].azimuth, uncertainty: 10 }
  }

  var carried = source_at
  for crossing in site.crossings() {
    expect crossing.verdict is :recommended
    for exchange in crossing.cables.repair() { carried.swap(exchange.first, exchange.second) }
  }

  expect carried == [0, 1, 2, 3, 4, 5]
}

test "one turned antenna is never a swap, however far it has turned" {
  turned: Bearing = each(0..360)
  expect evidence([(0, turned), (120, 105), (240, 255)]).outcome() == ""
}

test "antennas that have all turned are not a swap" {
  expect not evidence([(0, 80), (120, 200), (240, 320)]).outcome().contains("recommended")
}

test "crossed cables aren't held for a lean that's within the ± figures, or isn't common to all" {
  expect evidence([(0, 130), (120, 250), (240, 10)]).outcome() == "[2, 0, 1] recommended"
  expect evidence([(0, 131), (120, 250), (240, 10)]).outcome() == "[2, 0, 1] mount_turned"
  expect evidence([(0, 135), (120, 225), (240, 15)]).outcome() == "[2, 0, 1] recommended"
  expect evidence([(0, 135), (120, 15), (240, 255)]).outcome() == "[1, 0, 2] recommended"
}

test "a swap is found beside a turned antenna, or with one" {
  expect evidence([(0, 120), (120, 358), (240, 175)]).outcome() == "[1, 0, 2] recommended"
  expect evidence([(0, 120), (120, 40), (240, 240)]).outcome() == "[1, 0, 2] recommended"
}

test "a swap is held when two signals point along one of its antennas" {
  // The first two are crossed, and the third antenna has turned onto the first one's direction.
  expect evidence([(108, 233), (227, 95), (10, 109)]).outcome() == "[2, 0, 1] ambiguous"
  expect evidence([(108, 233), (227, 109), (10, 95)]).outcome() == "[1, 0, 2] ambiguous"
}

test "the margin has to be met, and meeting it exactly is enough" {
  expect evidence([(345, 15), (15, 345)]).outcome() == "[1, 0] recommended"
  expect evidence([(345, 14), (15, 345)]).outcome() == "[1, 0] short_of_margin"
}

test "a clear swap doesn't carry a doubtful one" {
  expect evidence([(0, 180), (180, 0), (80, 105), (105, 80)]).outcome()
    == "[1, 0, 2, 3] recommended; [0, 1, 3, 2] short_of_margin"
}

test "a swap waits for readings in its own directions, but not in others" {
  swapped = evidence([(0, 120), (120, 0), (240, none)])
  expect Evidence { ..swapped, coverage: driven(300, 540) }.outcome() == "[1, 0, 2] recommended"
  expect Evidence { ..swapped, coverage: driven(300, 500) }.outcome() == "[1, 0, 2] needs_readings"
  expect evidence([(0, 120), (120, none), (240, 240)]).outcome() == "[1, 0, 2] needs_readings"
}

test "a swap isn't recommended on a plan that contradicts itself" {
  var swapped = evidence([(0, 120), (120, 0)])
  swapped.sources[1].is_disputed = true
  expect swapped.outcome() == "[1, 0] disputed"
}

test "an estimate that's too wide to rule out the plan moves no cable" {
  var swapped = evidence([(0, 40), (40, 0)])
  swapped.sources[0].aim = Aim { bearing: 40, uncertainty: 45 }
  expect swapped.outcome() == ""
}

test "of two antennas that point the same way, the working one is left alone, and the swap held" {
  expect evidence([(0, 2), (5, 120), (120, 0)]).outcome() == "[0, 2, 1] tied"
}

test "any evidence gives crossings that move at least two cables" (site: Evidence) {
  expect site.crossings().all(crossing => crossing.cables.crossed().size >= 2)
}

test "a mount that has turned is rewired only if that looks just like crossed cables" {
  count = each(2..=8)
  spacing = 360 / count
  scatter = each(0, 4)
  for degrees in 0..360 {
    rows = List.filled_by(count, at => {
      error = if at % 2 == 0 { scatter } else { -scatter }
      (Bearing(at * spacing), some(Bearing((at * spacing + degrees + error).floor_mod(360))))
    })

    site = evidence(rows)
    for crossing in site.crossings() {
      if crossing.verdict is not :recommended { continue }

      // The estimates are good to ±10°, so a nearer miss than that can't be told from a hit.
      expect crossing.cables.crossed().any(antenna => {
        signal = crossing.cables.source_at[antenna]
        separation(Bearing((signal * spacing + degrees) % 360), rows[antenna].0) <= 10 + scatter
      })
    }
  }
}

test "two pairs of antennas that point the same ways aren't paired off by guesswork" {
  expect not evidence([(0, 120), (120, 0), (0, 120), (120, 0)]).outcome().contains("recommended")
}

// Up to seven antennas, of which several may point much the same way, with their cables shuffled.
fn crowded(seed: Int) -> Evidence {
  var rng = random.new(seed)
  azimuths = List.filled_by(2 + rng.below(6), _ => Bearing(60 * rng.below(6) + rng.below(10)))
  var actual = copy azimuths
  rng.shuffle(edit actual)
  if rng.below(3) == 0 { actual[0] = rng.below(360) }
  evidence(List.filled_by(azimuths.size, at => {
    (azimuths[at], some(rotated(actual[at], rng.below(17) - 8)))
  }))
}

// Each signal that a recommended swap moves, and the antenna that it's said to be on.
fn Evidence.placements(self) -> List<(Int, Int)> {
  @crossings().filter(crossing => crossing.verdict is :recommended).flat_map(crossing => {
    crossing.cables.crossed().map(antenna => (Int(crossing.cables.source_at[antenna]), antenna))
  })
}

test "the order of the plan's rows never decides which cables are exchanged" {
  var moved_count = 0
  for seed in 0..3000 {
    site = crowded(seed)
    last = site.sources.size - 1

    // Each signal keeps its name, and so its owner.
    backward = Evidence { ..site, sources: site.sources.reversed() }
    expect backward.placements()
        .map(((signal, antenna)) => (last - signal, last - antenna))
        .sorted()
      == site.placements().sorted()
    moved_count += site.placements().size
  }

  expect moved_count >= 2000
}

test "on crowded towers, the order of the signals' names doesn't decide them either" {
  for seed in 0..3000 {
    site = crowded(seed)
    var renamed = copy site
    for edit source in renamed.sources { source.owner = site.sources.size - 1 - source.owner }
    expect renamed.placements().sorted() == site.placements().sorted()
  }
}

test "a tight tolerance doesn't hide a plain swap" {
  site = Evidence { ..evidence([(0, 126), (120, 6), (240, 240)]), tolerance: 2 }
  expect site.outcome() == "[1, 0, 2] recommended"
}

test "at any tolerance, crossed cables are found if each estimate is as good as it says" {
  tolerance: Degrees = each(1..=40)
  uncertainty = each(10, 20, 30, 45)
  var rng = random.new(tolerance)
  for _ in 0..30 {
    var source_at: List<Int> = [0, 1, 2]
    rng.shuffle(edit source_at)
    var site = Evidence { ..unmeasured([0, 120, 240]), tolerance }
    for antenna, signal in source_at {
      error = rng.below(2 * uncertainty + 1) - uncertainty
      site.sources[signal].aim = Aim { bearing: rotated(120 * antenna, error), uncertainty }
    }

    var found: List<Int> = [0, 1, 2]
    for (signal, antenna) in site.placements() { found[antenna] = signal }
    expect found == source_at
  }
}

// Each group's crossed ports, and its verdict.
fn Evidence.verdicts(self) -> Text {
  @crossings().map(crossing => "{crossing.cables.crossed()} {crossing.verdict.name}").join("; ")
}

test "one crossed cable is found among a signal's several" {
  expect evidence_of_ports([(0, [0, 0, 120]), (120, [0, 120]), (240, [240])]).verdicts()
    == "[2, 3] recommended"
}

test "ports that share an antenna aren't a tie, or two turned antennas" {
  first: Bearing = each(0, 40)
  expect evidence_of_ports([(0, [120, 120]), (120, [first, first]), (240, [240, 240])]).verdicts()
    == "[0, 1, 2, 3] recommended"
}

test "ports on two antennas that point the same way are still a tie" {
  expect evidence_of_ports([(0, [120, 120]), (120, [0, 120]), (120, [120, 0])]).verdicts()
    == "[0, 1, 2, 5] tied"
}

test "a port that strays onto a group's antenna is still a rival" {
  expect evidence_of_ports([(0, [0, 120]), (120, [0, 120]), (240, [240, 0])]).verdicts()
    == "[1, 2] ambiguous"
}

test "loops that share a signal meet the margin as a whole, and others by themselves" {
  linked = evidence_of_ports([(0, [180, 25]), (25, [25, 0]), (180, [0, 180])])
  expect Evidence { ..linked, margin: 102 }.verdicts() == "[0, 1, 3, 4] recommended"
  expect Evidence { ..linked, margin: 103 }.verdicts() == "[0, 1, 3, 4] short_of_margin"
  expect evidence_of_ports([(0, [180, 0]), (180, [0, 180]), (80, [80, 105]), (105, [105, 80])])
      .verdicts()
    == "[0, 2] recommended; [5, 7] short_of_margin"
}

test "a group waits for every port of its signals, but not for another signal's" {
  expect evidence_of_ports([(0, [0, 120]), (120, [0, none]), (240, [240, 240])]).verdicts()
    == "[1, 2] needs_readings"
  expect evidence_of_ports([(0, [0, 120]), (120, [0, 120]), (240, [240, none])]).verdicts()
    == "[1, 2] recommended"

  // The drive ends at 154°, which covers 120° but not 135°.
  (last, verdict): (Bearing, Str) = each((120, "recommended"), (135, "needs_readings"))
  site = evidence_of_ports([(0, [0, 120]), (120, [0, last])])
  expect Evidence { ..site, coverage: driven(300, 515) }.verdicts() == "[1, 2] {verdict}"
}

test "half a repair is held" {
  // One port fits no antenna.
  expect evidence_of_ports([(0, [60, 120]), (120, [0, 120]), (240, [240, 240])]).verdicts()
    == "[1, 2] half_repair"

  // The second antenna has no connector left for the last of the first signal's ports.
  expect evidence_of_ports([(0, [120, 120, 120]), (120, [0, 0])]).crossings().map(it => it.verdict)
    == [:half_repair]
}

test "ports point together unless one is off its azimuth, and two rule each other out" {
  expect evidence_of_ports([(0, [345, 120]), (120, [15, 120])]).verdicts() == "[1, 2] recommended"
  expect evidence_of_ports([(0, [25, 120]), (120, [5, 120])]).verdicts() == "[1, 2] recommended"

  var site = evidence_of_ports([(0, [26, 120]), (120, [5, 120])])
  expect site.verdicts() == "[1, 2] half_repair"
  site.sources[2].aim = Aim { bearing: 5, uncertainty: 30 }
  expect site.verdicts() == "[1, 2] recommended"
}

test "a group is held if its antenna has turned onto another, which could hide a crossed port" {
  // The first port is really on the second antenna, whose own port is on the first.
  expect evidence_of_ports([(63, [165, 297, 174, 169]), (166, [178]), (289, [162])]).verdicts()
    == "[1, 5] ambiguous"

  // Without ports, the swap is recommended.
  expect evidence([(63, 297), (166, 178), (289, 162)]).verdicts() == "[0, 2] recommended"
}

test "sound cables on a turned mount are exchanged only if that would leave no signal off" {
  uncertainty = each(10, 20, 30)
  ports = each(1, 2)
  var rng = random.new(uncertainty), held_count = 0
  for _ in 0..1000 {
    turn = rng.below(360) - 179
    azimuths = List.filled_by(2 + rng.below(4), _ => Bearing(rng.below(360)))
    var site = unmeasured(azimuths, ports)
    for edit source in site.sources {
      error = rng.below(2 * uncertainty + 1) - uncertainty
      source.aim = Aim { bearing: rotated(rotated(source.azimuth, turn), error), uncertainty }
    }

    crossings = site.crossings()
    if crossings.any(crossing => crossing.verdict is :mount_turned) { held_count += 1 }
    if crossings.all(crossing => crossing.verdict is not :recommended) { continue }
    for antenna, source in site.sources {
      swap = crossings.first_where(
        it => it.verdict is not :no_match and it.cables.crossed().has(antenna)
      )
      signal = swap?.cables.source_at[antenna] else antenna
      expect not is_off(site.sources[signal].aim, source.azimuth, site.tolerance)
    }
  }

  expect held_count >= 10
}

// Rings of four can still hide behind two signals that seem to point as planned (see README.md).
test "wherever the antennas point, a pair or a ring of three gets no exchange that leaves it crossed" {
  uncertainty = each(10, 20, 30)
  var rng = random.new(uncertainty), moved_count = 0
  for _ in 0..3000 {
    azimuths = List.filled_by(3 + rng.below(3), _ => Bearing(rng.below(360)))
    var antenna_of = List.filled_by(azimuths.size, at => at)
    rng.shuffle(edit antenna_of[..3])
    var site = unmeasured(azimuths)
    for signal, edit source in site.sources {
      error = rng.below(2 * uncertainty + 1) - uncertainty
      source.aim = Aim { bearing: rotated(azimuths[antenna_of[signal]], error), uncertainty }
    }

    for (signal, antenna) in site.placements() {
      expect antenna == antenna_of[signal]
      moved_count += 1
    }
  }

  expect moved_count >= 500
}

test "a swap is held just when a trade would leave neither signal off its azimuth" {
  // The third signal is on the second antenna, or else on the first, whose own is then on the
  // second.
  (first, third, verdict): (Bearing?, Bearing, Str) =
    each((some(10), 20, "tied"), (some(9), 20, "recommended"), (some(10), 21, "recommended"))

  expect evidence([(0, first), (30, 120), (120, third)]).verdicts() == "[1, 2] {verdict}"
  expect evidence_of_ports([(0, [0, first]), (30, [30, 120]), (120, [third, 120])]).verdicts()
    == "[3, 4] {verdict}"
}

test "a signal with no direction, or a left-out port, could be in any trade" {
  expect evidence([(0, none), (30, 120), (120, 20)]).verdicts() == "[1, 2] tied"

  var site = evidence_of_ports([(0, [0]), (30, [120]), (120, [20])])
  expect site.verdicts() == "[1, 2] recommended"
  site.sources[0].has_left_out_ports = true
  expect site.verdicts() == "[1, 2] tied"
}

test "a swap that's held for another reason doesn't give a turned mount or a trade instead" {
  for site in [
    evidence([(0, 170), (90, 260), (180, 350)]),
    evidence([(0, 20), (20, 120), (120, 0)]),
  ] {
    expect Evidence { ..site, margin: 180 }.outcome().ends_with("short_of_margin")
  }
}

test "a turned mount is weighed against all the band's swaps, held ones too" {
  var site = evidence([(0, 180), (90, 270), (180, 0), (270, 90)])
  expect site.verdicts() == "[0, 2] recommended; [1, 3] recommended"
  site.sources[1].is_disputed = true
  expect site.verdicts() == "[0, 2] recommended; [1, 3] disputed"
}
