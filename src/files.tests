// A tower's two files and the report on them, for the other tests.
import ./band_check { Rules }
import ./diagnosis
import ./plan
import ./report
import ./survey

pub const header = "band,signal,ports,antenna,azimuth,latitude,longitude\n"

// Each source is a reading's "band,signal,port", and where it really points. The drive has no
// noise, and stops twice in each 10°, from the `first` bearing to the `last`.
pub fn drive(sources: [(Text, Int)], first: Int = 5, last: Int = 355) -> Text {
  var lines = "latitude,longitude,band,signal,port,dbm\n"
  for toward in first..=last by 10 {
    for meters in [400.0, 800.0] {
      heading = F64(toward).to_radians()
      latitude = 52.0 + meters * heading.cos() / 111_195.0
      longitude = 5.0 + meters * heading.sin() / 111_195.0 / F64(52).to_radians().cos()
      for (source, direction) in sources {
        widths = F64((toward - direction + 540) % 360 - 180) / 65.0
        dbm = -60.0 - meters / 40.0 - min(12.0 * widths * widths, 25.0)
        lines.add("{latitude},{longitude},{source},{dbm.to_fixed(1)}\n")
      }
    }
  }

  lines
}

// Returns the report, without its last line break. With `named`, only those ports are judged.
pub fn reported(
  plan_file: Str,
  readings_file: Str,
  named: [Text] = [],
  rules: Rules = Rules {},
) -> Text {
  whole = plan.parse(plan_file)
  site = if named.is_empty() { whole } else { whole.keeping(named) }
  readings = survey.parse(readings_file, site, 10_000)
  report.text(diagnosis.diagnose(site, readings, rules), readings.counts).trim_suffix("\n")
}
