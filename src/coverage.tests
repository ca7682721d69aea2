test "a direction is covered from ahead and from both sides" {
  expect Coverage { locations: [320, 359, 45], needed: 1 }.covers(0)
  expect not Coverage { locations: [320, 359, 45], needed: 2 }.covers(0)
  expect not Coverage { locations: [0, 10, 45, 50], needed: 1 }.covers(0)
}

test "one road straight out from the tower covers nothing" (road: Bearing, direction: Bearing) {
  expect not Coverage { locations: List.filled(50, road), needed: 1 }.covers(direction)
}

test "gaps are joined through north" {
  coverage = Coverage { locations: [50, 80, 120, 160], needed: 1 }
  expect coverage.gaps([120]) == []
  expect coverage.gaps([0, 120]) == [Arc { from: 300, to: 20 }]
  expect coverage.gaps([0, 120, 240]) == [Arc { from: 180, to: 20 }]
  expect Coverage { locations: [], needed: 1 }.gaps([0, 120, 240]) == [Arc { from: 0, to: 359 }]
}

test "driving the gaps covers the directions" (
  locations: List<Bearing>,
  directions: List<Bearing>,
) {
  var coverage = Coverage { locations, needed: 2 }
  gaps = coverage.gaps(directions)
  expect gaps.is_empty() == directions.all(direction => coverage.covers(direction))

  for gap in gaps {
    for step in 0..=(gap.to - gap.from).floor_mod(360) by 10 {
      coverage.locations.push((gap.from + step) % 360)
    }
  }

  expect directions.all(direction => coverage.covers(direction))
}
