// crossed PLAN READINGS
//
// Reads the two files and prints the report. Only this module does any input or output.
import cli
import io
import system
import ./band_check { Rules }
import ./coverage { Needed }
import ./diagnosis { Outcome }
import ./plan { InvalidPorts }
import ./report
import ./rows { InvalidFile }
import ./survey
import ./swaps { Degrees }

const usual = Rules {}

type Meters = Int where it > survey.min_distance_meters, "must be over 50"
type PortNames = Text where not it.is_blank(), "must name at least one port"

// Finds crossed antenna cables, by comparing a tower's plan with signal readings taken around it.
data Options {
  plan: cli.File,  // CSV of band, signal, antenna, azimuth, latitude, longitude
  readings: cli.File,  // CSV of latitude, longitude, band, signal, dbm
  margin: Degrees = usual.margin,  // how much better than the plan a swap must fit, per cable
  tolerance: Degrees = usual.tolerance,  // how far a signal may point from its azimuth
  locations: Needed = usual.locations,  // how many it takes to cover a 40° arc
  max_distance: Meters = 10_000,  // leave out readings that are farther from the tower
  ports: PortNames?,  // judge only these ports, separated by spaces, as in "0 1" (all by default)
}

Options is cli.Cli {
  plan as "PLAN"
  readings as "READINGS"
  margin as "--margin DEGREES"
  tolerance as "--tolerance DEGREES"
  locations as "--locations N"
  max_distance as "--max-distance METERS"
  ports as "--ports NAMES"
}

const trouble: u8 = 2

table exit_code(outcome: Outcome) -> u8 {
  :as_planned => 0
  :faulty     => 1
  :undecided  => 3
}

// Names the file in a failure to parse it.
fn load<T: Owned>(file: cli.File, parse: fn(Str) -> T fails InvalidFile) -> T {
  text = io.read_text(file.path())
  parse(text) catch e { fail InvalidFile { message: "{file.text()}: {e.message}" } }
}

fn port_names(list: Str) -> List<Text> { list.words().map(word => copy word) }

fn run(options: Options) -> Outcome {
  // The tower is judged by the rules on the command line.
  claim before diagnosis.diagnose(_, _, used) {
    used.margin == options.margin
      and used.tolerance == options.tolerance
      and used.locations == options.locations
  }

  // What's judged is what the two files were parsed as, with only the ports that were named.
  claim before diagnosis.diagnose(judged, driven, _) {
    any plan.parse(_) returned whole {
      if options.ports is some(list) {
        any plan.Plan.keeping(narrowed, names) returned kept {
          identical(narrowed, whole) and names == port_names(list) and identical(kept, judged)
        }
      } else {
        identical(whole, judged)
      }
    }
      and any survey.parse(_, around, limit) returned parsed {
        identical(parsed, driven) and identical(around, judged) and limit == options.max_distance
      }
  }

  // It prints the report of that diagnosis and nothing else, and returns its outcome.
  claim if succeeds {
    any diagnosis.diagnose(_, read_in, _) returned diagnosed {
      io.printed() == report.text(diagnosed, read_in.counts).bytes and result == diagnosed.outcome()
    }
  }

  var site = load(options.plan, text => plan.parse(text))
  if options.ports is some(list) { site = site.keeping(port_names(list)) }
  readings = load(options.readings, text => survey.parse(text, site, options.max_distance))
  rules = Rules {
    margin: options.margin,
    tolerance: options.tolerance,
    locations: options.locations,
  }

  found = diagnosis.diagnose(site, readings, rules)
  io.with_stdout(print => print(report.text(found, readings.counts)))
  found.outcome()
}

fn main() -> u8 {
  claim before run(given) {
    any cli.read<Options>(_, _, _, _, _) returned read_in { identical(read_in, given) }
  }

  claim if any run(_) returned outcome { outcome is :as_planned } { result == 0 }
  claim if any run(_) returned outcome { outcome is :faulty } { result == 1 }
  claim if any run(_) returned outcome { outcome is :undecided } { result == 3 }
  claim if run failed _ { result == 2 }

  options = cli.read<Options>("crossed") catch e { return cli.report(e) }
  outcome = run(options) catch e {
    message = match e {
      InvalidFile(problem) => problem.message
      InvalidPorts(problem) => "--ports: {problem.message}"
      io.Error(problem) => "{problem.unquoted()}"
    }

    return io.report(trouble, "crossed: {system.unquoted_line(message)}")
  }

  exit_code(outcome)
}
