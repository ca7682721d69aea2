import ./drives
import ./rows { InvalidFile }

fn survey_of(lines: [Str]) -> Survey {
  sources: List<Source> = [
    Source { signal: "1", antenna: "A", azimuth: 0 },
    Source { signal: "2", antenna: "B", azimuth: 180 },
  ]

  site = Plan {
    tower: Position { latitude: 0.0, longitude: 0.0 },
    bands: [Band { name: "800", sources }, Band { name: "1800", sources }],
  }

  parse("latitude,longitude,band,signal,dbm\n" + lines.join("\n"), site, 1000)
}

test "readings a few meters apart are one location, and bands are kept apart" {
  survey = survey_of([
    "0.001,0.001,800,1,-70",
    "0,-0.002,800,2,-90",
    "0.00101,0.00101,800,1,-72",
    "0.00102,0.00102,800,2,-85.5",
    "0.001,0.001,1800,2,-99",
  ])

  expect survey.bands[0].locations == [
    Location { bearing: 45, strengths: [-71.0, -85.5] },
    Location { bearing: 270, strengths: [none, -90.0] },
  ]

  expect survey.bands[1].locations == [Location { bearing: 45, strengths: [none, -99.0] }]
}

test "every row that's left out is counted" {
  survey = survey_of([
    "0.001,0,800,1,-70",
    ",,800,1,-70",
    "0.001,0,800,2,",
    "0.0004,0,800,1,-70",
    "0.01,0,800,1,-70",
    "0.002,0,800,77,-70",
    "0.002,0,2600,1,-70",
  ])

  expect survey.counts == Counts { used: 1, blank: 2, too_near: 1, too_far: 1, unlisted: 2 }
  expect survey.bands[0].locations.size == 1
  expect survey.bands[0].unlisted_signals == ["77"]
}

test "a spot where nothing was heard doesn't stop the run" {
  expect survey_of(["0.001,0,800,1,-70", "0.002,0,,,"]).counts == Counts { used: 1, blank: 1 }
}

test "whichever cells are blank, a row is left out, unless it's a reading that lacks only a name" {
  cells = ["0.001", "0", "800", "1", "-70"].map(cell => each(cell, "", " "))
  is_blank = cells.map(cell => cell.is_blank())
  line = cells.join(",")
  if is_blank[0] or is_blank[1] or is_blank[4] {
    expect survey_of([line]).counts == Counts { blank: 1 }
  } else if is_blank[2] {
    expect survey_of([line]) fails InvalidFile { message: "band: can't be blank, on line 2" }
  } else if is_blank[3] {
    expect survey_of([line]) fails InvalidFile { message: "signal: can't be blank, on line 2" }
  } else {
    expect survey_of([line]).counts == Counts { used: 1 }
  }
}

// On the equator, 0.00001° is 1.11 m.
test "a location is a 20 m square" {
  expect survey_of([
    "0.00091,0.00001,800,1,-70", "0.00107,0.00017,800,1,-70",
  ]).bands[0].locations.size == 1
  expect survey_of([
    "0.00107,0.00001,800,1,-70", "0.00109,0.00001,800,1,-70",
  ]).bands[0].locations.size == 2
}

test "readings on either side of north stay there" {
  survey = survey_of(["0.001,-0.00002,800,1,-70", "0.001,0.00002,800,1,-70"])
  expect survey.bands[0].locations.map(location => location.bearing) == [359, 1]
}

test "readings are used from 50 m out to the greatest distance" {
  expect survey_of([
    "0.00044,0,800,1,-70",
    "0.00046,0,800,1,-70",
    "0.00899,0,800,1,-70",
    "0.009,0,800,1,-70",
  ]).counts == Counts { used: 2, too_near: 1, too_far: 1 }
}

test "names are compared exactly, apart from spaces around them" {
  site =
    drives.site([Band { name: "L8", sources: [Source { signal: "x", antenna: "A", azimuth: 0 }] }])
  lines = "0.001,0, L8 , x ,-70\n0.001,0,l8,x,-70\n0.001,0,L8,X,-70"
  expect parse("latitude,longitude,band,signal,dbm\n{lines}", site, 1000).counts
    == Counts { used: 1, unlisted: 2 }
}

test "a strength that no radio measures is refused" {
  expect survey_of(["0.001,0,800,1,{each("2147483647", "0.5", "-201", "NaN")}"]) fails InvalidFile {
    message: "dbm: must be from -200 to 0, on line 2",
  }
}

// Band 800 has signal 1 with ports R and L, and signal 2 with port R. Band 1800 has no ports.
fn survey_with_ports(header: Str, lines: [Str], named: [Text] = ["R", "L"]) -> Survey {
  site = plan.parse(
    "band,signal,ports,antenna,azimuth,latitude,longitude\n"
      + "800,1,R L,A,0,0,0\n800,2,R,B,180,0,0\n1800,1,,A,0,0,0\n"
  )

  parse("latitude,longitude,band,signal,{header}\n" + lines.join("\n"), site.keeping(named), 1000)
}

test "each port has its own strength" {
  survey = survey_with_ports("port,dbm", ["0.001,0,800,1, L ,-70", "0.001,0,800,2,R,-90"])
  expect survey.bands[0].locations == [Location { bearing: 0, strengths: [none, -70.0, -90.0] }]
}

test "a reading with no listed port is left out, if there's no other reason to" {
  port = each("", "L", "r", "\u{1b}")
  survey = survey_with_ports("port,dbm", [
    "0.001,0,800,2,{port},-70",
    "0.001,0,800,2,{port},",
    "0.0004,0,800,2,{port},-70",
    "0.01,0,800,2,{port},-70",
    "0.001,0,800,77,{port},-70",
  ])

  expect survey.counts
    == Counts { unlisted_port: 1, blank: 1, too_near: 1, too_far: 1, unlisted: 1 }
  expect survey.bands[0].locations == [] and survey.bands[0].unlisted_signals == ["77"]
}

test "only a band with ports needs the port column, and others ignore it" {
  expect survey_with_ports("dbm", ["0.001,0,800,1,-70", "0.001,0,1800,1,-70"]).counts
    == Counts { used: 1, unlisted_port: 1 }
  expect survey_with_ports("port,dbm", ["0.001,0,1800,1,{each("", "7", "\u{1b}")},-70"]).counts
    == Counts { used: 1 }
}

test "a left-out port's readings neither make a location nor move one" {
  kept = "0.001,0,800,1,R,-70"
  survey =
    survey_with_ports("port,dbm", [kept, "0.001,0.00015,800,1,L,-60", "0,0.002,800,1,L,-60"], ["R"])
  expect survey.bands[0].locations == [Location { bearing: 0, strengths: [-70.0, none] }]
  expect survey.counts == Counts { used: 1, left_out_port: 2 }
}

test "a reading is counted as a left-out port's only if there's no other reason" {
  lines = [
    "0.001,0,800,1,L,",
    "0.0004,0,800,1,L,-70",
    "0.01,0,800,1,L,-70",
    "0.001,0,800,77,L,-70",
    "0.001,0,800,1,,-70",
    "0.001,0,800,2,L,-70",
    "0.001,0,1800,1,L,-70",
  ]

  expect survey_with_ports("port,dbm", lines, ["R"]).counts
    == Counts { blank: 1, too_near: 1, too_far: 1, unlisted: 1, unlisted_port: 2, used: 1 }
}
