// Reads the report as a crew would, and holds what it says against the tower and the rules.
//
// It looks only at the printed text, and uses none of the program's angles, counts or arrangements.
import ./drives
import ./prose { unwrapped }
import ./report
import ./survey { Counts }
import ./towers { MeasuredBand, Tower }

data Row { signal: Text, antenna: Text, planned: Int, measured: Int?, finding: Text }

fn printed(tower: Tower) -> Text { report.text(tower.diagnosis(), Counts {}) }

// Returns the text between two marks, or none if the first isn't there.
fn between(text: Str, opening: Str, closing: Str) -> Text? {
  (try text.cut_text(opening).1).cut_text(closing).0
}

fn number(digits: Str) -> Int { digits.to_int() else panic("the report has a number here") }

fn rows(said: Str, band: Str) -> List<Row> {
  lines = (between(said, "Band {band}, from", "\n\n") else panic("each band has a table")).lines()
  lines[2..].map(line => {
    cells =
      line.split_text("  ").list().map(cell => cell.trim()).filter(cell => not cell.is_empty())
    Row {
      signal: cells[0],
      antenna: cells[1],
      planned: number(cells[2].trim_suffix("°")),
      measured: cells[3].cut_text("°").0.to_int(),
      finding: cells[4],
    }
  })
}

data Step { band: Text, first: Text, second: Text }

// `end` is "antennas" or "radio ports". Whatever says "Exchange" has to be a step in the usual
// words, at that end.
fn steps(said: Str, end: Str) -> List<Step> {
  said.lines().filter(line => line.contains("Exchange")).map(line => {
    (order, some(names)) =
      line.trim_suffix(".").cut_text(" cables at {end} ") else panic("not a step")
    [_, "Exchange", "the", "band", band] = order.words().list() else panic("not a step")
    [first, "and", second] = names.words().list() else panic("not a step")
    Step { band, first, second }
  })
}

// Makes the exchanges, in order. `cables` has what's at the other end of each cable, by the name of
// the end that the crew works at. Returns the names of those that were moved.
fn carry_out(exchanges: [Step], edit cables: Map<Text, Text>) -> Set<Text> {
  var moved = Set<Text>()
  for step in exchanges {
    loose = replace(edit cables[step.first], "")
    cables[step.first] = replace(edit cables[step.second], loose)
    moved.extend([step.first, step.second])
  }

  moved
}

fn angle(a: Int, b: Int) -> Int { min((a - b).floor_mod(360), (b - a).floor_mod(360)) }

// Returns the middle of each of a direction's three arcs that has too few locations.
fn short_arcs(tower: Tower, measured: MeasuredBand, direction: Int) -> List<Int> {
  [direction - 40, direction, direction + 40].filter(middle => {
    measured.driven.count(toward => angle(toward, middle) <= 20) < tower.rules.locations
  })
}

fn is_covered(tower: Tower, measured: MeasuredBand, row: Row) -> Bool {
  row.measured is some(toward)
    and short_arcs(tower, measured, toward).is_empty()
    and short_arcs(tower, measured, row.planned).is_empty()
}

test "the table shows each signal's plan and measurement, and passes just those that match" {
  var passed_count = 0
  for seed in 0..400 {
    tower = towers.made_up(seed)
    said = printed(tower)
    var has_all_passed = true
    for measured in tower.bands {
      table_rows = rows(said, measured.band.name)
      expect table_rows.map(row => "{row.signal} {row.antenna} {row.planned}")
        == measured.band.sources.map(source => "{source.signal} {source.antenna} {source.azimuth}")

      for at, row in table_rows {
        expect row.measured
          == if measured.estimates[at] is :toward(aim) { some(Int(aim.bearing)) } else { none }
        is_right = is_covered(tower, measured, row)
          and row.measured is some(toward)
          and angle(toward, row.planned) <= tower.rules.tolerance
        expect (row.finding == "as planned") == is_right
        if not is_right { has_all_passed = false }
      }
    }

    is_passed = said.starts_with("Every signal points as planned.")
    expect is_passed == (has_all_passed and not said.contains("is mistaken"))
    if is_passed { passed_count += 1 }
  }

  expect passed_count >= 20
}

test "the printed steps put the crossed signals back, with good reason, and move no others" {
  var long_repair_count = 0
  for seed in 0..400 {
    tower = towers.made_up(seed)
    said = printed(tower)
    expect steps(said, "antennas")
      .all(step => tower.bands.any(measured => measured.band.name == step.band))

    for measured in tower.bands {
      table_rows = rows(said, measured.band.name)
      azimuths = Map.of(table_rows, row => (row.antenna, row.planned))
      var carried = Map<Text, Text>(), crossed = Set<Text>(), gain = 0
      for row in table_rows {
        antenna = row.finding.strip_prefix("crossed, on antenna ") else row.antenna
        expect not carried.has(antenna)
        carried[antenna] = row.signal
        if antenna == row.antenna { continue }

        toward = row.measured else panic("a crossed signal has a direction")
        expect is_covered(tower, measured, row)
        expect angle(toward, row.planned) > tower.rules.tolerance
        crossed.add(antenna)
        gain += angle(toward, row.planned) - angle(toward, azimuths[antenna])
      }

      expect gain >= tower.rules.margin * crossed.size
      own_steps = steps(said, "antennas").filter(step => step.band == measured.band.name)
      moved = carry_out(own_steps, edit carried)
      expect crossed.has_all(moved)
      expect carried == Map.of(table_rows, row => (row.antenna, row.signal))
      if own_steps.size >= 2 { long_repair_count += 1 }
    }
  }

  expect long_repair_count >= 20
}

// Returns a band's part of the report, without its line breaks.
fn band_part(said: Str, band: Str) -> Text {
  between(unwrapped(said), "Band {band}, from", " Band ") else panic("has a table")
}

// Returns each degree that a band's part of the report sends the crew to.
fn degrees_to_drive(said: Str, band: Str) -> List<Int> {
  part = band_part(said, band)
  arcs = between(part, "before anyone climbs: ", ", as seen from the tower") else return []
  if arcs == "all round" { return List.filled_by(360, degree => degree) }

  ends = arcs.words().filter_map(word => word.cut_text("°").0.to_int())
  var degrees = List<Int>()
  for arc in ends.chunks(2) {
    for step in 0..=(arc[1] - arc[0]).floor_mod(360) { degrees.push((arc[0] + step) % 360) }
  }

  degrees.sorted()
}

test "the crew is sent to just the arcs that lack readings, and never left without advice" {
  var sent_count = 0
  for seed in 0..400 {
    tower = towers.made_up(seed)
    said = printed(tower)
    for measured in tower.bands {
      middles = rows(said, measured.band.name).flat_map(row => {
        short_arcs(tower, measured, row.planned)
          + short_arcs(tower, measured, row.measured else row.planned)
      })

      expect degrees_to_drive(said, measured.band.name)
        == List
          .filled_by(360, degree => degree)
          .filter(degree => middles.any(middle => angle(middle, degree) <= 20))
      if not middles.is_empty() { sent_count += 1 }
    }

    if said.starts_with("The readings don't settle") {
      expect said.contains("More readings are needed")
    }
  }

  expect sent_count >= 20
}

test "a missing signal may be pointing elsewhere just when some direction wasn't covered" {
  var partial_count = 0, whole_count = 0
  for seed in 0..400 {
    tower = towers.made_up(seed)
    said = printed(tower)
    for measured in tower.bands {
      if not rows(said, measured.band.name).any(row => row.finding == "missing") { continue }
      is_partial = List
        .filled_by(360, at => at)
        .any(direction => { not short_arcs(tower, measured, direction).is_empty() })

      expect band_part(said, measured.band.name).contains("where the drive didn't go") == is_partial
      if is_partial { partial_count += 1 } else { whole_count += 1 }
    }
  }

  expect partial_count >= 10 and whole_count >= 10
}

test "whenever a swap is said to take more readings, the crew is told which" {
  var waiting_count = 0
  for seed in 0..400 {
    tower = towers.made_up(seed)
    said = printed(tower)
    for measured in tower.bands {
      part = band_part(said, measured.band.name)
      if not part.contains("it takes more readings") { continue }
      expect part.contains("More readings are needed")
      waiting_count += 1
    }
  }

  expect waiting_count >= 20
}

// Three faults at once can hide each other, in about one of 5,000 of these towers (see README.md).
test "steps at the radio leave each signal that they touch whole, on the tower as it really is" {
  set_time_limit(120s)
  is_plain = each(true, false)
  var repaired_count = 0
  for seed in 0..1500 {
    (tower, fed) = towers.made_up_with_ports(seed, is_plain)
    said = printed(tower)
    table_rows = rows(said, "800")
    var feeds = Map.of_pairs(List.filled_by(fed.size, at => (table_rows[at].signal, fed[at])))
    moved = carry_out(steps(said, "radio ports"), edit feeds)
    for row in table_rows {
      is_touched = moved.any(port => port.cut('/').0 == row.signal.cut('/').0)
      is_measured = is_covered(tower, tower.bands[0], row)
      if is_touched or is_plain { expect is_measured and feeds[row.signal] == row.antenna }
      if row.measured is some(toward) and angle(toward, row.planned) <= tower.rules.tolerance {
        expect not moved.has(row.signal)
      }

      if not is_measured {
        expect not said.starts_with("Every signal points as planned.")
      }
    }

    if is_plain {
      expect not said.contains("Antenna") and not said.contains("by hand")
    }

    if not moved.is_empty() { repaired_count += 1 }
  }

  expect repaired_count >= 300
}

test "with ports left out, no tower passes, and steps still leave each signal that they touch whole" {
  set_time_limit(120s)
  is_plain = each(true, false)
  var repaired_count = 0, held_count = 0
  for seed in 0..1500 {
    (whole, fed) = towers.made_up_with_ports(seed, is_plain)
    ports = whole.bands[0].band.sources

    // The scanner logs all but the highest port.
    highest = ports.filter_map(source => source.port).max() else panic("the band has ports")
    if highest == "0" { continue }
    (named, left_out) =
      (ports.filter(it => it.port != highest), ports.filter(it => it.port == highest))
    said = printed(whole.keeping(named.filter_map(source => source.port)))
    expect not said.starts_with("Every signal points as planned.")
    expect rows(said, "800").map(row => row.signal) == named.map(source => source.name())
    expect not left_out.any(source => said.contains("Port {source.name()}"))

    var feeds = Map.of_pairs(List.filled_by(fed.size, at => (ports[at].name(), fed[at])))
    moved = carry_out(steps(said, "radio ports"), edit feeds)
    touched = Set.of(moved.map(port => copy port.cut('/').0))
    for source in ports {
      if touched.has(source.signal) { expect feeds[source.name()] == source.antenna }
    }

    if not touched.is_empty() { repaired_count += 1 }
    if band_part(said, "800").contains("which could be crossed too") { held_count += 1 }
  }

  expect repaired_count >= 30 and held_count >= 100
}

test "a port isn't just called turned when it's really in the place of a left-out one" {
  set_time_limit(120s)
  var doubted_count = 0
  for seed in 0..1500 {
    (whole, fed) = towers.made_up_with_ports(seed, true)
    ports = whole.bands[0].band.sources
    for block in printed(whole.keeping(["0"])).split_text("\n\n") {
      said = unwrapped(block)
      name = between(said, "recorded wrongly: signal ", " on band") else continue
      at = ports.find_where(port => port.name() == name) else panic("it's in the plan")
      may_be_crossed = ports.any(port => port.antenna == fed[at] and port.port != "0")
      expect said.contains("No exchange of cables mends that.") == not may_be_crossed
      expect said.ends_with("so measure all the ports first.") == may_be_crossed
      if may_be_crossed { doubted_count += 1 }
    }
  }

  expect doubted_count >= 100
}

// True if a crossed signal misses its antenna and points along another, which holds only ports.
fn has_turned_onto_another(tower: Tower, measured: MeasuredBand, table_rows: [Row]) -> Bool {
  for at, row in table_rows {
    antenna = row.finding.strip_prefix("crossed, on antenna ") else continue
    :toward(aim) = measured.estimates[at] else panic("a crossed signal has a direction")
    reach = max(tower.rules.tolerance, aim.uncertainty)
    along = table_rows.filter(other => angle(aim.bearing, other.planned) <= reach)
    if not along.is_empty() and along.all(other => other.antenna != antenna) { return true }
  }

  false
}

test "ports that always go together get the recommendations that their signals would" {
  set_time_limit(120s)
  var crossed_count = 0
  for seed in 0..400 {
    plain = towers.made_up(seed)
    count = 1 + seed % 3
    var tower = copy plain
    for edit measured in tower.bands {
      measured.band = drives.with_ports(measured.band, measured.estimates.map(_ => count))
      measured.estimates = measured.estimates.flat_map(estimate => List.filled(count, estimate))
    }

    (said, said_plainly) = (printed(tower), printed(plain))
    expect said.lines()[0] == said_plainly.lines()[0]
    for measured in plain.bands {
      expected = rows(said_plainly, measured.band.name)
      for at, row in rows(said, measured.band.name) {
        finding = expected[at / count].finding
        if row.finding.starts_with("crossed") { expect row.finding == finding }
        if finding.starts_with("crossed")
            and not has_turned_onto_another(plain, measured, expected) {
          expect row.finding == finding
          crossed_count += 1
        }
      }
    }
  }

  expect crossed_count >= 400
}
