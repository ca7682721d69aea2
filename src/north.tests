// North is no special direction: a tower and its drive, turned together, get the same findings.
import ./band_check { BandCheck }
import ./bearing { Bearing }
import ./diagnosis { Diagnosis, Sighting }
import ./plan { Band, Sector }
import ./pointing { Aim, Estimate }
import ./towers { MeasuredBand, Tower }

fn plus(direction: Int, degrees: Int) -> Bearing { (direction + degrees).floor_mod(360) }

fn turned(tower: Tower, degrees: Int) -> Tower {
  bands = tower.bands.map(measured => MeasuredBand {
    band: Band {
      name: measured.band.name,
      sectors: measured.band.sectors.map(sector => {
        Sector { ..sector, azimuth: plus(sector.azimuth, degrees) }
      }),
    },
    driven: measured.driven.map(toward => plus(toward, degrees)),
    estimates: measured.estimates.map(estimate => {
      :toward(aim) = estimate else return estimate
      Estimate.toward(Aim { ..aim, bearing: plus(aim.bearing, degrees) })
    }),
  })

  Tower { bands, rules: tower.rules }
}

// All that was concluded, apart from any angles.
fn findings(found: Diagnosis) -> List<Text> {
  var lines: List<Text> = [found.outcome().name]
  for checked in found.bands {
    for signal in 0..checked.band.sectors.size { lines.push(checked.status(signal).name) }
    for crossing in checked.crossings {
      lines.push("{crossing.cables.signal_at} {crossing.verdict.name}")
    }
  }

  lines + found.faults.map(fault => match fault {
    :turned(seen) => "{seen[0].antenna} turned"
    :bands_disagree(seen) => "{seen[0].antenna} disagrees"
    :plan_contradicts_itself(antenna, _) => "{antenna} contradicted"
    :all_rotated(_) => "all rotated"
  })
}

// How far the report says that each antenna, or the whole tower, has turned.
fn turns(found: Diagnosis) -> List<Int> {
  found.faults.filter_map(fault => match fault {
    :turned(seen) => some(Int(diagnosis.average_turn(seen)))
    :all_rotated(turn) => some(Int(turn))
    :bands_disagree(_) | :plan_contradicts_itself(_, _) => none
  })
}

// The arcs to drive, turned clockwise. The whole circle has no ends to turn.
fn arcs(checked: BandCheck, degrees: Int) -> List<(Int, Int)> {
  if checked.gaps() is [only] and only.from == 0 and only.to == 359 { return [(0, 359)] }
  checked.gaps().map(gap => (Int(plus(gap.from, degrees)), Int(plus(gap.to, degrees)))).sorted()
}

test "a measured tower gets exactly the same diagnosis, however it's turned" {
  set_time_limit(120s)
  for seed in 0..360 {
    tower = towers.made_up(seed)
    found = tower.diagnosis()

    // Besides each angle once, these put north just either side of an azimuth.
    azimuth = tower.bands[0].band.sectors[0].azimuth
    for degrees in [seed, -azimuth, -azimuth - 1] {
      again = turned(tower, degrees).diagnosis()
      expect findings(again) == findings(found)
      expect turns(again) == turns(found)
      expect again.bands.map(band => arcs(band, 0)) == found.bands.map(band => arcs(band, degrees))
    }
  }
}
