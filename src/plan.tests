const header = "band,signal,antenna,azimuth,latitude,longitude\n"

fn problem(text: Str) -> Text {
  _ = parse(text) catch e { return e.message }
  "accepted"
}

test "rows are grouped by band, and bands may share names" {
  plan = parse(header + "800,1,A,0,52,5\n1800,1,A,360,52,5\n800,2,B,119.6,52.0001,5\n")
  a = Source { signal: "1", antenna: "A", azimuth: 0, line: 2 }
  b = Source { signal: "2", antenna: "B", azimuth: 120, line: 4 }
  expect plan.tower == Position { latitude: 52.0, longitude: 5.0 }
  expect plan.bands == [
    Band { name: "800", sources: [a, b] },
    Band { name: "1800", sources: [Source { ..a, line: 3 }] },
  ]
}

test "a spreadsheet's export is read" {
  text = "\u{feff}Antenna, Tilt, Band, Signal, Azimuth, Longitude, Latitude\r\nA, 4, L8, 7, 90, 5, 52\r\n"
  expect parse(text).bands[0].sources
    == [Source { signal: "7", antenna: "A", azimuth: 90, line: 2 }]
}

test "a plan that can't be one tower's wiring is refused" {
  first = header + "800,1,A,0,52,5\n"
  expect problem(first + "800,1,B,120,52,5") == "band 800 already has signal 1, on line 3"
  expect problem(first + "800,2,A,120,52,5") == "band 800 already has antenna A, on line 3"
  expect problem(first + "800,2,B,120,52.01,5")
    == "the tower is over 50 m from the first row's, on line 3"
  expect problem(each("", header)) == "the plan lists no antennas"
}

test "a row may be up to 50 m from the first" {
  first = header + "800,1,A,0,52,5\n"
  expect problem(first + "800,2,B,120,52.00044,5") == "accepted"
  expect problem(first + "800,2,B,120,52.00046,5")
    == "the tower is over 50 m from the first row's, on line 3"
}

test "a bad cell is refused with its line and column" {
  azimuth = each("361", "-1", "NaN")
  expect problem(header + "800,1,A,{azimuth},52,5") == "azimuth: must be from 0 to 360, on line 2"
  expect problem(header + "800,1,A,0,91,5") == "latitude: must be from -90 to 90, on line 2"
  expect problem(header + "800,,A,0,52,5") == "signal: can't be blank, on line 2"
  expect problem(header + "800,1,\u{1b}[2J,0,52,5")
    == "antenna: can't contain control characters, on line 2"
  expect problem("band,signal\n800,1") == "antenna: there's no column with this name, on line 2"
}

test "an antenna that's listed with two azimuths is noticed" {
  plan = parse(header + "800,1,A,355,52,5\n1800,1,A,5,52,5\n800,2,B,120,52,5\n1800,2,B,210,52,5\n")
  expect not plan.disagrees_about("A", 20)
  expect plan.disagrees_about("B", 20)
}

const ports_header = "band,signal,ports,antenna,azimuth,latitude,longitude\n"

test "each port is a source, in the plan's order, and their counts may differ" {
  plan = parse(ports_header + "800,1, R  L ,A,0,52,5\n1800,1, ,A,0,52,5\n800,2,R,B,120,52,5\n")
  expect plan.bands.map(band => band.has_ports()) == [true, false]
  expect plan.bands
      .flat_map(band => band.sources)
      .map(it => "{it.name()} {it.antenna} {it.azimuth}")
    == ["1/R A 0", "1/L A 0", "2/R B 120", "1 A 0"]
}

test "a repeated port is refused" {
  expect problem(ports_header + "800,1,0 1 0,A,0,52,5")
    == "ports: band 800 already has port 1/0, on line 2"
  expect problem(ports_header + "800,1,2/3,A,0,52,5\n800,1/2,3,B,120,52,5")
    == "ports: band 800 already has port 1/2/3, on line 3"
}

test "a band has ports on all its rows or on none" {
  (first, second) = each(("0 1", ""), ("", "0 1"))
  expect problem(ports_header + "800,1,{first},A,0,52,5\n800,2,{second},B,120,52,5")
    == "ports: band 800 has them on only some rows, on line 3"
}

test "ports don't let a signal or an antenna have two rows, or a name hide a control character" {
  first = ports_header + "800,1,0,A,0,52,5\n"
  expect problem(first + "800,1,1,A,0,52,5") == "band 800 already has signal 1, on line 3"
  expect problem(first + "800,2,1,A,0,52,5") == "band 800 already has antenna A, on line 3"
  expect problem(first + "800,2,0 \u{1b}[2J,B,120,52,5")
    == "ports: can't contain control characters, on line 3"
}

// Band 800's rows are on either side of the others.
const mixed_plan = ports_header
  + "800,1,3 0 2 1,A,0,52,5\n2600,5,,A,0,52,5\n1800,3,1 R,A,0,52,5\n800,2,2 1,B,120,52,5\n"

fn names_of(sources: [Source]) -> Text { sources.map(source => source.name()).join(" ") }

test "only the named ports are kept, in the plan's order, and a band without ports is whole" {
  names: List<Text> = each(["0", "1"], ["1", "0", "1"])
  plan = parse(mixed_plan).keeping(names)
  expect plan.bands.map(band => names_of(band.sources)) == ["1/0 1/1 2/1", "5", "3/1"]
  expect plan.bands.map(band => names_of(band.left_out)) == ["1/3 1/2 2/2", "", "3/R"]
}

test "naming every port changes nothing" {
  expect parse(mixed_plan).keeping(["R", "0", "1", "2", "3"]) == parse(mixed_plan)
}

fn ports_problem(text: Str, names: [Text]) -> Text {
  _ = parse(text).keeping(names) catch InvalidPorts(e) { return e.message }
  "accepted"
}

test "a name that's no signal's port is refused, before a signal that's left with none" {
  expect ports_problem(mixed_plan, ["0", "r"]) == "no signal of the plan has a port named r"
  expect ports_problem(mixed_plan, ["TX9", "1", "1/0", "TX9"])
    == "no signal of the plan has a port named 1/0 or TX9"
  expect ports_problem(header + "800,1,A,0,52,5", ["1"])
    == "no signal of the plan has a port named 1"
}

test "the first signal in the file that's left with no port is refused, whatever its band" {
  expect ports_problem(mixed_plan, ["R"]) == "leaves signal 1 on band 800 with no port"
  expect ports_problem(mixed_plan, ["0"]) == "leaves signal 3 on band 1800 with no port"
  expect ports_problem(mixed_plan, ["0", "R"]) == "leaves signal 2 on band 800 with no port"
}

test "a signal of the same name on another band doesn't stand in for one with no port" {
  expect ports_problem(ports_header + "800,1,0,A,0,52,5\n1800,1,R,A,0,52,5", ["0"])
    == "leaves signal 1 on band 1800 with no port"
}
