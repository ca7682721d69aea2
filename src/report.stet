// Words a diagnosis for the crew.
import unicode
import ./arrangement { Arrangement }
import ./band_check { BandCheck }
import ./bearing { Turn }
import ./coverage { Arc }
import ./diagnosis { Diagnosis, Fault, Outcome, Sighting }
import ./plan { Band, Source }
import ./pointing { Estimate }
import ./rows { Name }
import ./survey { Counts }
import ./swaps { Crossing }

const line_width = 80

table headline(outcome: Outcome) -> Str {
  :as_planned => "Every signal points as planned."
  :faulty     => "The tower doesn't match its plan."
  :undecided  => "The readings don't settle whether the tower matches its plan."
}

// A paragraph or a table, and the numbered steps below it. Only a step tells the crew to move a
// cable, so no other wording may.
data Block { prose: Text, steps: List<Step> = [] }

// An exchange of two cables, by the plan's names for their antennas or their radio ports.
data Step { band: Name, end: End, first: Text, second: Text }

// The end of the cables at which the crew works. Readings can't tell an antenna's connectors apart.
table End     | words: Str {
  antennas    | "antennas"
  radio_ports | "radio ports"
}

fn end_for(band: Band) -> End {
  if band.has_ports() { :radio_ports } else { :antennas }
}

fn End.cable_name(self, source: Source) -> Text {
  match self {
    :antennas => source.antenna
    :radio_ports => source.name()
  }
}

pub fn text(found: Diagnosis, counts: Counts) -> Text {
  // Nothing is added to the blocks, or left out of them.
  claim result == blocks(found, counts).map(block => block.text()).join("\n")

  blocks(found, counts).map(block => block.text()).join("\n")
}

fn Block.text(self) -> Text {
  claim result.bytes
    == @prose.bytes + range_list(0, @steps.size).flat_map(at => {
      step = @steps[at]
      "  {at + 1}. Exchange the band {step.band} cables at {step.end.words} {step.first} and {step.second}.\n".bytes
    })

  var lines = copy @prose
  for index, step in @steps {
    lines.add(
      "  {index + 1}. Exchange the band {step.band} cables at {step.end.words}"
        + " {step.first} and {step.second}.\n"
    )
  }

  lines
}

fn blocks(found: Diagnosis, counts: Counts) -> List<Block> {
  // The steps are those of the recommended swaps: all of them, in order, and no others.
  claim result.flat_map(block => block.steps) == found.bands.flat_map(checked => steps_due(checked))

  var blocks: List<Block> = [paragraph(headline(found.outcome()))]
  for at, checked in found.bands {
    invariant blocks.flat_map(block => block.steps)
      == found.bands[..at].flat_map(done => steps_due(done))

    blocks.append(band_blocks(checked))
  }

  for fault in found.faults {
    invariant blocks.flat_map(block => block.steps) == found.bands.flat_map(done => steps_due(done))

    blocks.push(paragraph(fault_advice(fault)))
  }

  if found.outcome() is :undecided and found.bands.all(checked => checked.is_all_as_planned()) {
    blocks.push(
      paragraph(
        "Everything that was judged points as planned, but the tower can't pass until the ports that"
          + " --ports leaves out have been measured too."
      )
    )
  }

  blocks.push(paragraph(tally(counts)))
  blocks
}

fn band_blocks(checked: BandCheck) -> List<Block> {
  claim result.flat_map(block => block.steps) == steps_due(checked)

  var blocks: List<Block> = [Block { prose: source_table(checked) }]
  if not checked.band.left_out.is_empty() {
    left_out = checked.band.left_out.map(port => port.name())
    blocks.push(paragraph("Left out by --ports: {listed(left_out)}."))
  }

  for crossing in checked.crossings {
    if crossing_advice(checked, crossing) is some(advice) { blocks.push(advice) }
  }

  for advice in ports_advice(checked) { blocks.push(paragraph(advice)) }
  if missing_advice(checked) is some(advice) { blocks.push(paragraph(advice)) }
  if readings_advice(checked) is some(advice) { blocks.push(paragraph(advice)) }
  blocks
}

spec fn steps_due(checked: BandCheck) -> [Step] {
  checked.crossings.flat_map(crossing => {
    if crossing.verdict is :recommended { repair_steps(checked, crossing.cables) } else { [] }
  })
}

fn repair_steps(checked: BandCheck, cables: Arrangement) -> List<Step> {
  spec band = checked.band
  claim if not band.has_ports() {
    result.size == cables.repair().size and every at, exchange in cables.repair() {
      result[at].band == band.name
        and result[at].end is :antennas
        and result[at].first == band.sources[exchange.first].antenna
        and result[at].second == band.sources[exchange.second].antenna
    }
  }

  claim if band.has_ports() {
    exchanges = cables.repair_at_radio(checked.evidence.owners())
    result.size == exchanges.size and every at, exchange in exchanges {
      result[at].band == band.name
        and result[at].end is :radio_ports
        and result[at].first == band.sources[exchange.first].name()
        and result[at].second == band.sources[exchange.second].name()
    }
  }

  end = end_for(checked.band)
  exchanges = match end {
    :antennas => cables.repair()
    :radio_ports => cables.repair_at_radio(checked.evidence.owners())
  }

  exchanges.map(exchange => Step {
    band: checked.band.name,
    end,
    first: end.cable_name(checked.band.sources[exchange.first]),
    second: end.cable_name(checked.band.sources[exchange.second]),
  })
}

fn paragraph(words: Str) -> Block { Block { prose: wrapped(words) } }

fn source_table(checked: BandCheck) -> Text {
  var rows: List<List<Text>> = [["signal", "antenna", "planned", "measured", "finding"]]
  for at, source in checked.band.sources {
    rows.push([
      source.name(),
      source.antenna,
      "{source.azimuth}°",
      measured(checked.estimates[at]),
      finding(checked, at),
    ])
  }

  locations = checked.evidence.coverage.locations.size.with_noun("location", "locations")
  "Band {checked.band.name}, from {locations}\n"
    + unicode.format_table(rows, [:left, :left, :right, :right])
}

fn measured(estimate: Estimate) -> Text {
  match estimate {
    :toward(aim) => "{aim.bearing}° ±{aim.uncertainty}°"
    :unclear => "unclear"
    :silent => "not heard"
  }
}

fn finding(checked: BandCheck, source: Int) -> Text {
  claim (result == "as planned") == checked.is_confirmed(source)
  claim (result == "missing") == checked.is_absent(source)
  claim result.starts_with("crossed") == checked.swaps_move(source)
  claim every antenna, planned in checked.band.sources {
    if checked.swaps_find(source, antenna) { result == "crossed, on antenna {planned.antenna}" }
  }

  prove every antenna in 0..checked.band.sources.size {
    if checked.swaps_find(source, antenna) { checked.swaps_move(source) }
  } by {
    band_check.is_found_once(checked, source, antenna)
  }

  match checked.status(source) {
    :as_planned => "as planned"
    :crossed => {
      antenna = checked.antenna_of(source) else panic("a crossed source has an antenna")
      "crossed, on antenna {checked.band.sources[antenna].antenna}"
    }
    :maybe_crossed => "may be crossed"
    :misdirected => "points elsewhere"
    :missing => "missing"
    :unconfirmed => "not confirmed"
  }
}

fn crossing_advice(checked: BandCheck, crossing: Crossing) -> Block? {
  sources = checked.band.sources
  crossed = crossing.cables.crossed()
  owners = checked.evidence.owners()
  end = end_for(checked.band)
  cables = "cables at {end.words} {listed(crossed.map(at => end.cable_name(sources[at])))}"
  gain = checked.evidence.gain(crossing.cables) / crossed.size
  score =
    "fits {gain}° per cable better than the plan, and the margin is {checked.evidence.margin}°"
  missing = crossing.cables.ports_touched(owners)
    .filter(at => checked.status(at) is :missing)
    .map(at => sources[at].name())
  held = "Don't exchange yet: the {cables} may be crossed, but"
  match crossing.verdict {
    :recommended => {
      var words = "The {cables} are crossed. That {score}."
      if not crossing.cables.splits_a_signal(owners) {
        words.add(
          " Signals that were written in the wrong rows of the plan would look the same, so check"
            + " those first. Then:"
        )
      }

      Block { prose: wrapped(words), steps: repair_steps(checked, crossing.cables) }
    }
    :needs_readings if not missing.is_empty() =>
      paragraph("{held} signal {listed(missing)} has to be found first.")
    :needs_readings => paragraph("{held} it takes more readings to be sure.")
    :disputed => paragraph("{held} the plan has to be corrected first.")
    :short_of_margin => paragraph(
      "{held} that only {score}. They may have turned instead, so check"
        + " their directions with a compass."
    )
    :mount_turned => paragraph(
      "{held} the signals are all off by about one angle, so the whole mount may have turned, or"
        + " the record may be mistaken about north. Check the directions with a compass, correct"
        + " the plan, and run this again."
    )
    :half_repair => paragraph(
      "{held} exchanging them would leave a signal's ports pointing different ways. Trace the"
        + " cables by hand."
    )
    :ambiguous => paragraph(
      "{held} two signals point the same way, so an antenna has turned too."
        + " Check the directions with a compass, correct the plan, and run this again."
    )
    :tied => paragraph(
      "{held} another arrangement fits as well, so the readings can't show which cable is on which"
        + " antenna. Trace the cables by hand."
    )
    :left_out_port => {
      left_out = checked.band.left_out
        .filter(port => crossed.any(at => sources[at].signal == port.signal))
        .map(port => port.name())
      paragraph(
        "{held} --ports leaves out {listed(left_out)}, which could be crossed too. Measure all the"
          + " ports of those signals, or trace the cables by hand."
      )
    }
    :left_out_ring => paragraph(
      "{held} one of them could instead be crossed with a port that --ports leaves out. Measure all"
        + " the band's ports, or trace the cables by hand."
    )
    :no_match => none
  }
}

// Returns a paragraph for each signal whose ports need tracing, and for each dead port.
fn ports_advice(checked: BandCheck) -> List<Text> {
  var paragraphs = List<Text>()
  for at, source in checked.band.sources {
    if checked.evidence.siblings(at)[0] == at and checked.needs_tracing(at) {
      paragraphs.push(
        "The ports of signal {source.signal} point different ways, so they aren't on one antenna."
          + " Trace their cables by hand."
      )
    }

    if checked.is_dead_port(at) {
      paragraphs.push("Port {source.name()} wasn't heard, though its signal was. Check its cable.")
    }
  }

  paragraphs
}

fn missing_advice(checked: BandCheck) -> Text? {
  missing = checked.missing_sources().map(at => checked.band.sources[at].name())
  if missing.is_empty() { return none }

  var advice = "Not heard, though the drive went through the planned sector: signal"
    + " {listed(missing)}. Either it's off the air, or the plan names the wrong signal"
  if checked.evidence.coverage.covers_all_round() {
    advice.add(".")
  } else {
    advice.add(", or it's on a crossed or turned antenna that points where the drive didn't go.")
  }

  if not checked.unlisted_signals.is_empty() {
    advice.add(" Heard on this band, but not in the plan: {listed(checked.unlisted_signals)}.")
  }

  advice
}

fn readings_advice(checked: BandCheck) -> Text? {
  if checked.evidence.coverage.locations.is_empty() {
    return "There are no usable readings of this band. Check the tower's position, and that both"
      + " files spell the band and its signals alike."
  }

  if checked.band.has_one_signal() {
    return "This band has only one signal, so there's nothing to compare it with."
  }

  gaps = checked.gaps()
  if not gaps.is_empty() {
    return "More readings are needed before anyone climbs: {listed(gaps.map(gap => arc(gap)))},"
      + " as seen from the tower."
  }

  vague = checked.vague_sources().map(at => checked.band.sources[at])
  if vague.is_empty() { return none }
  places = vague.map(source => "{source.name()} (planned for {source.azimuth}°)")
  "More readings are needed before anyone climbs, to place signal {listed(places)}. Drive more"
    + " roads around the tower, most of all between the sectors, and log the weak signals too, all"
    + " at the same spots."
}

fn arc(gap: Arc) -> Text {
  if gap == Arc { from: 0, to: 359 } {
    "all round"
  } else {
    "from {gap.from}° clockwise to {gap.to}°"
  }
}

const left_out_caveat = "A crossing with a port that --ports leaves out would look the same, so"
  + " measure all the ports first."

fn fault_advice(fault: Fault) -> Text {
  match fault {
    :turned(seen) => {
      cause = "Antenna {seen[0].antenna} has turned about {rotation(diagnosis.average_turn(seen))},"
        + " or its azimuth was recorded wrongly: {directions(seen)}."
      if seen.any(sighting => sighting.may_be_crossed) {
        "{cause} Check it with a compass. {left_out_caveat}"
      } else {
        "{cause} No exchange of cables mends that. Check it with a compass."
      }
    }
    :bands_disagree(seen) => {
      reason = "One antenna would point all its bands the same way, but {directions(seen)}. Check"
        + " which antenna each of those is really on."
      if seen.any(sighting => sighting.may_be_crossed) {
        "The record of antenna {seen[0].antenna} may be mistaken. {reason} {left_out_caveat}"
      } else {
        "The record of antenna {seen[0].antenna} is mistaken. {reason}"
      }
    }
    :plan_contradicts_itself(antenna, seen) => "The record of antenna {antenna} is mistaken: the"
      + " plan gives it different azimuths on different bands."
      + (if seen.is_empty() { "" } else { " The readings show that {directions(seen)}." })
      + " Correct the plan, and run this again."
    :all_rotated(turn) => "Every antenna points about {rotation(turn)} of its azimuth. Most likely"
      + " the record is mistaken about north, or else the whole mount has turned. Check one antenna"
      + " with a compass."
  }
}

fn rotation(turn: Turn) -> Text {
  "{turn.abs()}° {if turn < 0 { "counterclockwise" } else { "clockwise" }}"
}

fn directions(seen: [Sighting]) -> Text {
  listed(seen.map(sighting => {
    "signal {sighting.source} on band {sighting.band} points to {sighting.aim.bearing}°"
      + " (plan: {sighting.azimuth}°)"
  }))
}

fn tally(counts: Counts) -> Text {
  reasons: List<(Int, Text)> = [
    (counts.unlisted, "of signals that aren't in the plan"),
    (counts.too_near, "within {survey.min_distance_meters} m of the tower"),
    (counts.too_far, "beyond --max-distance"),
    (counts.blank, "with no position or strength"),
    (counts.unlisted_port, "with no port that the plan lists"),
    (counts.left_out_port, "of ports that --ports doesn't name"),
  ]

  unused =
    reasons.filter(((count, _)) => count > 0).map(((count, why)) => "{count.with_commas()} {why}")
  used = "Used {counts.used.with_noun("reading", "readings")}."
  if unused.is_empty() { used } else { "{used} Left out {listed(unused)}." }
}

// Joins items as in "A, B and C".
fn listed(items: [Text]) -> Text {
  if items.size <= 2 { return items.join(" and ") }
  "{items[..items.size - 1].join(", ")} and {items[items.size - 1]}"
}

// Breaks a paragraph into lines, each with its line ending.
fn wrapped(paragraph: Str) -> Text {
  var lines = "", width = 0
  for word in paragraph.split(' ') {
    if width > 0 {
      fits = width + 1 + word.char_count() <= line_width
      lines.add(if fits { " " } else { "\n" })
      width = if fits { width + 1 } else { 0 }
    }

    lines.add(word)
    width += word.char_count()
  }

  lines + "\n"
}
