// Words a diagnosis for the crew.
import unicode
import ./band_check { BandCheck }
import ./bearing { Turn }
import ./coverage { Arc }
import ./diagnosis { Diagnosis, Fault, Outcome, Sighting }
import ./pointing { Estimate }
import ./survey { Counts }
import ./swaps { Crossing }

const line_width = 80

table headline(outcome: Outcome) -> Str {
  :as_planned => "Every signal points as planned."
  :faulty     => "The tower doesn't match its plan."
  :undecided  => "The readings don't settle whether the tower matches its plan."
}

pub fn text(found: Diagnosis, counts: Counts) -> Text {
  var blocks: List<Text> = [wrapped(headline(found.outcome()))]
  for checked in found.bands {
    blocks.push(signal_table(checked))
    for crossing in checked.crossings {
      if crossing_advice(checked, crossing) is some(advice) { blocks.push(advice) }
    }

    if missing_advice(checked) is some(advice) { blocks.push(wrapped(advice)) }
    if readings_advice(checked) is some(advice) { blocks.push(wrapped(advice)) }
  }

  for fault in found.faults { blocks.push(wrapped(fault_advice(fault))) }
  blocks.push(wrapped(tally(counts)))
  blocks.join("\n")
}

fn signal_table(checked: BandCheck) -> Text {
  var rows: List<List<Text>> = [["signal", "antenna", "planned", "measured", "finding"]]
  for at, sector in checked.band.sectors {
    rows.push([
      sector.signal,
      sector.antenna,
      "{sector.azimuth}°",
      measured(checked.estimates[at]),
      finding(checked, at),
    ])
  }

  locations = checked.evidence.coverage.locations.size.with_noun("location", "locations")
  "Band {checked.band.name}, from {locations}\n"
    + unicode.format_table(rows, [:left, :left, :right, :right])
}

fn measured(estimate: Estimate) -> Text {
  match estimate {
    :toward(aim) => "{aim.bearing}° ±{aim.uncertainty}°"
    :unclear => "unclear"
    :silent => "not heard"
  }
}

fn finding(checked: BandCheck, signal: Int) -> Text {
  match checked.status(signal) {
    :as_planned => "as planned"
    :crossed => {
      antenna = checked.antenna_of(signal) else panic("a crossed signal has an antenna")
      "crossed, on antenna {checked.band.sectors[antenna].antenna}"
    }
    :maybe_crossed => "may be crossed"
    :misdirected => "points elsewhere"
    :missing => "missing"
    :unconfirmed => "not confirmed"
  }
}

fn crossing_advice(checked: BandCheck, crossing: Crossing) -> Text? {
  sectors = checked.band.sectors
  crossed = crossing.cables.crossed()
  cables = "cables at antennas {listed(crossed.map(at => sectors[at].antenna))}"
  gain = checked.evidence.gain(crossing.cables) / crossed.size
  score =
    "fits {gain}° per cable better than the plan, and the margin is {checked.evidence.margin}°"
  held = "Don't exchange yet: the {cables} may be crossed, but"
  match crossing.verdict {
    :recommended => {
      var advice = wrapped(
        "The {cables} are crossed. That {score}. Signals that were written in"
          + " the wrong rows of the plan would look the same, so check those first. Then:"
      )
      for index, exchange in crossing.cables.repair() {
        advice.add(
          "  {index + 1}. Exchange the band {checked.band.name} cables at antennas"
            + " {sectors[exchange.first].antenna} and {sectors[exchange.second].antenna}.\n"
        )
      }

      advice
    }
    :needs_readings => wrapped("{held} it takes more readings to be sure.")
    :disputed => wrapped("{held} the plan has to be corrected first.")
    :short_of_margin => wrapped(
      "{held} that only {score}. They may have turned instead, so check"
        + " their directions with a compass."
    )
    :ambiguous => wrapped(
      "{held} two signals point the same way, so an antenna has turned too."
        + " Check the directions with a compass, correct the plan, and run this again."
    )
    :no_match => none
  }
}

fn missing_advice(checked: BandCheck) -> Text? {
  missing = checked.missing_signals().map(at => checked.band.sectors[at].signal)
  if missing.is_empty() { return none }

  var advice = "Not heard, though the drive went through the planned sector: signal"
    + " {listed(missing)}. Either it's off the air, or the plan names the wrong signal."
  if not checked.unlisted_signals.is_empty() {
    advice.add(" Heard on this band, but not in the plan: {listed(checked.unlisted_signals)}.")
  }

  advice
}

fn readings_advice(checked: BandCheck) -> Text? {
  if checked.evidence.coverage.locations.is_empty() {
    return "There are no usable readings of this band. Check the tower's position, and that both"
      + " files spell the band and its signals alike."
  }

  if checked.band.sectors.size == 1 {
    return "This band has only one signal, so there's nothing to compare it with."
  }

  gaps = checked.gaps()
  if not gaps.is_empty() {
    return "More readings are needed before anyone climbs: {listed(gaps.map(gap => arc(gap)))},"
      + " as seen from the tower."
  }

  vague = checked.vague_signals().map(at => checked.band.sectors[at])
  if vague.is_empty() { return none }
  places = vague.map(sector => "{sector.signal} (planned for {sector.azimuth}°)")
  "More readings are needed before anyone climbs, to place signal {listed(places)}. Drive more"
    + " roads around the tower, most of all between the sectors, and log the weak signals too."
}

fn arc(gap: Arc) -> Text {
  if gap == Arc { from: 0, to: 359 } {
    "all round"
  } else {
    "from {gap.from}° clockwise to {gap.to}°"
  }
}

fn fault_advice(fault: Fault) -> Text {
  match fault {
    :turned(seen) => "Antenna {seen[0].antenna} has turned about"
      + " {rotation(diagnosis.average_turn(seen))}, or its azimuth was recorded wrongly:"
      + " {directions(seen)}. No exchange of cables mends that. Check it with a compass."
    :bands_disagree(seen) => "The record of antenna {seen[0].antenna} is mistaken. One antenna"
      + " would point all its bands the same way, but {directions(seen)}. Check which antenna each"
      + " of those is really on."
    :plan_contradicts_itself(antenna, seen) => "The record of antenna {antenna} is mistaken: the"
      + " plan gives it different azimuths on different bands."
      + (if seen.is_empty() { "" } else { " The readings show that {directions(seen)}." })
      + " Correct the plan, and run this again."
    :all_rotated(turn) => "Every antenna points about {rotation(turn)} of its azimuth. Most likely"
      + " the record is mistaken about north, or else the whole mount has turned. Check one antenna"
      + " with a compass."
  }
}

fn rotation(turn: Turn) -> Text {
  "{turn.abs()}° {if turn < 0 { "counterclockwise" } else { "clockwise" }}"
}

fn directions(seen: [Sighting]) -> Text {
  listed(seen.map(sighting => {
    "signal {sighting.signal} on band {sighting.band} points to {sighting.aim.bearing}°"
      + " (plan: {sighting.azimuth}°)"
  }))
}

fn tally(counts: Counts) -> Text {
  reasons: List<(Int, Text)> = [
    (counts.unlisted, "of signals that aren't in the plan"),
    (counts.too_near, "within {survey.min_distance_meters} m of the tower"),
    (counts.too_far, "beyond --max-distance"),
    (counts.blank, "with no position or strength"),
  ]

  left_out = reasons.filter(((count, _)) => count > 0).map(((count, why)) => "{count} {why}")
  used = "Used {counts.used.with_noun("reading", "readings")}."
  if left_out.is_empty() { used } else { "{used} Left out {listed(left_out)}." }
}

// Joins items as in "A, B and C".
fn listed(items: [Text]) -> Text {
  if items.size <= 2 { return items.join(" and ") }
  "{items[..items.size - 1].join(", ")} and {items[items.size - 1]}"
}

// Breaks a paragraph into lines, each with its line ending.
fn wrapped(paragraph: Str) -> Text {
  var lines = "", width = 0
  for word in paragraph.split(' ') {
    if width > 0 {
      fits = width + 1 + word.char_count() <= line_width
      lines.add(if fits { " " } else { "\n" })
      width = if fits { width + 1 } else { 0 }
    }

    lines.add(word)
    width += word.char_count()
  }

  lines + "\n"
}
