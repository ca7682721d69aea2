// These tests run the real main on a simulated machine.
import server/scenarios { CommandResult, run_command, write_file }

const example_plan: [u8] = embed "../examples/plan.csv"
const example_readings: [u8] = embed "../examples/readings.csv"
const example_report: [u8] = embed "../examples/report.txt"
const ports_plan: [u8] = embed "../examples/ports/plan.csv"
const ports_readings: [u8] = embed "../examples/ports/readings.csv"
const ports_report: [u8] = embed "../examples/ports/report.txt"

// Has the example as "plan" and "drive", and the one with ports as "two" and "ports_drive". Its
// plan is "four" once each signal has two more ports that aren't logged.
fn with_examples(scene: fn()) {
  scenarios.run(main, autostart: false, () => {
    write_file("plan", example_plan)
    write_file("drive", example_readings)
    write_file("two", ports_plan)
    write_file("four", ports_plan.utf8_lossy().replace("0 1", "0 1 2 3"))
    write_file("ports_drive", ports_readings)
    scene()
  })
}

fn refusal(message: Str) -> CommandResult {
  CommandResult { exit_code: 2, stderr: "crossed: {message}\n" }
}

test "the example's report" with scenarios {
  with_examples(() => {
    expect run_command("plan drive")
      == CommandResult { exit_code: 1, stdout: example_report.utf8_lossy() }
  })
}

test "the report on the example with ports" with scenarios {
  with_examples(() => {
    expect run_command("two ports_drive")
      == CommandResult { exit_code: 1, stdout: ports_report.utf8_lossy() }
  })
}

test "the order of the readings doesn't matter" with scenarios {
  lines = example_readings.utf8_lossy().lines().map(line => "{line}\n")
  with_examples(() => {
    write_file("backward", lines[0] + lines[1..].reversed().join(""))
    expect run_command("plan backward").stdout.bytes == example_report
  })
}

test "a plan that matches the readings passes" with scenarios {
  with_examples(() => {
    write_file(
      "true",
      """
        band,signal,antenna,azimuth,latitude,longitude
        800,102,A,350,52,5
        800,101,B,110,52,5
        800,103,C,265,52,5
        """,
    )

    result = run_command("true drive")
    expect result.exit_code == 0
    expect result.stdout.starts_with("Every signal points as planned.\n")
    expect result.stdout.contains("of signals that aren't in the plan")
  })
}

test "each option reaches its rule" with scenarios {
  with_examples(() => {
    expect not run_command("plan drive --margin 125").stdout.contains("Exchange")
    expect run_command("plan drive --margin 125 --tolerance 40").exit_code == 1
    expect not run_command("plan drive --tolerance 40").stdout.contains("turned")
    expect run_command("plan drive --max-distance 1500").stdout.contains("beyond --max-distance")

    sparse = run_command("plan drive --locations 30")
    expect sparse.exit_code == 3 and not sparse.stdout.contains("Exchange")
  })
}

test "by default, readings are used out to 10 km" with scenarios {
  with_examples(() => {
    // These are 9,996 m and 10,008 m north of the tower.
    write_file(
      "far",
      "latitude,longitude,band,signal,dbm\n52.0899,5,800,101,-99\n52.09,5,800,101,-99\n",
    )
    expect run_command("plan far").stdout
      .ends_with("Used 1 reading. Left out 1 beyond --max-distance.\n")
  })
}

// README.md gives these.
expect usual == Rules { margin: 30, tolerance: 20, locations: 5 }

test "bad input is refused, with the file's name" with scenarios {
  with_examples(() => {
    write_file("bad", "latitude,longitude,band,signal,dbm\n52,5,800,101,70\n")
    expect run_command("plan bad") == refusal("bad: dbm: must be from -200 to 0, on line 2")
    expect run_command("nowhere drive") == refusal("nowhere: no such file or folder")
    expect run_command("plan drive --margin 0")
      == refusal("--margin: must be from 1 to 180 (see --help)")
  })
}

test "a band with ports on only some rows is refused" with scenarios {
  with_examples(() => {
    write_file(
      "some",
      """
        band,signal,ports,antenna,azimuth,latitude,longitude
        800,101,0 1,A,0,52.0,5.0
        800,102,0 1,B,120,52.0,5.0
        800,103,,C,240,52.0,5.0
        """,
    )

    expect run_command("some drive")
      == refusal("some: ports: band 800 has them on only some rows, on line 4")
  })
}

test "naming every port, in any order, changes nothing" with scenarios {
  with_examples(() => {
    for names in ["0 1", "1 0 1", " 1  0 "] {
      expect run_command("two ports_drive --ports '{names}'")
        == CommandResult { exit_code: 1, stdout: ports_report.utf8_lossy() }
    }
  })
}

test "ports that the scanner doesn't log are called dead only without --ports" with scenarios {
  with_examples(() => {
    expect run_command("four ports_drive").stdout.count("wasn't heard") == 6

    result = run_command("four ports_drive --ports '0 1'")
    expect result.exit_code == 1
    expect result.stdout.contains(
      "\nLeft out by --ports: 101/2, 101/3, 102/2, 102/3, 103/2 and 103/3.\n"
    )
    expect not result.stdout.contains("heard") and not result.stdout.contains("missing")
  })
}

test "a bad list of ports is refused" with scenarios {
  with_examples(() => {
    for blank in ["", " "] {
      expect run_command("four ports_drive --ports '{blank}'")
        == refusal("--ports: must name at least one port (see --help)")
    }

    expect run_command("four ports_drive --ports '0 1 TX9'")
      == refusal("--ports: no signal of the plan has a port named TX9")

    write_file("mixed", ports_plan.utf8_lossy().replace("102,0 1", "102,R L"))
    expect run_command("mixed ports_drive --ports '0 1'")
      == refusal("--ports: leaves signal 102 on band 800 with no port")
  })
}

test "the help has --ports" with scenarios {
  with_examples(() => {
    expect run_command("--help").stdout.contains("--ports NAMES")
  })
}

test "a damaged file is refused or reported on, and never crashes the program" {
  set_time_limit(120s)
  var damaged = copy example_plan
  damaged[each(47..70)] = each('9', ',', '-')
  site = plan.parse(damaged.utf8_lossy()) catch _ { return }
  readings = survey.parse(example_readings.utf8_lossy(), site, 10_000)
  found = diagnosis.diagnose(site, readings, usual)
  expect report.text(found, readings.counts).contains("Band 1800")
}
